// Puts pins in stories, and takes them out.
import icons { Icon }
import ../press/editing
import ./work

pub fn is_pinned(id: Int) -> Bool { editing.is_pinned(work.current, id) }

pub fn has_slipped(id: Int) -> Bool { editing.has_slipped(work.current, work.printed, id) }

fn toggle(id: Int) {
  if is_pinned(id) {
    work.change(paper => editing.take_out(edit paper, id))
  } else if work.printed.pin_for(id) is some(pin) {
    work.change(paper => editing.put_in(edit paper, pin))
  }
}

pub view PinButton(id: Int, label: Str, ...button) {
  live is_in = is_pinned(id)

  <button
    aria-label={label}
    aria-pressed={@is_in}
    data-tip={if @is_in { "Let it move again" } else { "Keep it here when you reshuffle" }}
    disabled={not @is_in and work.printed.pin_for(id) is none}
    on.click={toggle(id)}
    ...
  >
    <Icon name={icons.pin}/>
  </button>
}
