// What the stories and the greetings share: each has a list, from which one can be opened in a
// form.
import icons { Icon }
import widgets/toasts
import ../press/lists
import ../press/paper { Greeting, Story }
import ./work

// The last two columns are the ids of the controls that get the focus in the form and in the list.
pub table Kind | plural: Str | first_field: Str | first_button: Str {
  story        | "stories"   | "headline"       | "paste"
  greeting     | "greetings" | "greeting-title" | "write-greeting"
}

fn row_id(kind: Kind, id: Int) -> HtmlName {
  match kind {
    :story => "story-{id}"
    :greeting => "greeting-{id}"
  }
}

// The id of the story that's open in its form, and of the greeting.
var open_ids = Map<Kind, Int>()

pub fn is_open(kind: Kind, id: Int) -> Bool { @open_ids.get(kind) == id }

pub fn open(kind: Kind, id: Int) {
  @open_ids[kind] = id
  Window.focus(kind.first_field)
}

// Goes back to the list, and to the row of the one that was open.
fn close(kind: Kind) {
  id = @open_ids.swap_remove(kind) else return
  Window.focus(row_id(kind, id))
}

// Goes back to the list when the one that was open won't be in it.
pub fn leave(kind: Kind) {
  forget(kind)
  Window.focus(kind.first_button)
}

// The same, but the focus stays where it is.
pub fn forget(kind: Kind) { _ = @open_ids.swap_remove(kind) }

// A blank one that was left behind is used again, so that they don't pile up.
pub fn write_another(kind: Kind) {
  if last_like_new(kind) is none {
    work.change(paper => match kind {
      :story => lists.add(edit paper.stories, Story { id: 0 })
      :greeting => lists.add(edit paper.greetings, Greeting { id: 0 })
    })
  }

  if last_like_new(kind) is some(id) { open(kind, id) }
}

// A blank story that was given a loudness has to keep that, and a blank greeting its emblem.
fn last_like_new(kind: Kind) -> Int? {
  match kind {
    :story => work.current.stories.last_where(it => it.is_blank() and it.loudness is none)?.id
    :greeting => work.current.greetings.last_where(it => it.is_blank() and it.picture is none)?.id
  }
}

fn delete(kind: Kind, id: Int, title: Str) {
  toasts.show("Deleted “{title}”. Undo brings it back.")
  leave(kind)
  work.change(paper => match kind {
    :story => lists.remove(edit paper.stories, id)
    :greeting => lists.remove(edit paper.greetings, id)
  })
}

pub fn page_name(number: Int) -> Text {
  if number == 1 { "Front page" } else { "Page {number}" }
}

// The button in a row of the list. Its children go under the title.
pub view Summary(kind: Kind, id: Int, title: Str, children: view()) {
  <button
    id={row_id(kind, id)}
    class="plain summary"
    aria-label="Edit {title}"
    on.click={open(kind, id)}
  >
    <strong>{title}</strong>
    children()
  </button>
}

// The buttons along the top of a form.
pub view FormButtons(kind: Kind, id: Int, title: Str) {
  <div class="row">
    <button class="small" on.click={close(kind)}>
      <Icon name={icons.arrow_left}/>"All {kind.plural}"
    </button>
    <button class="small ghost danger end" on.click={delete(kind, id, title)}>
      <Icon name={icons.trash_2}/>"Delete"
    </button>
  </div>
}
