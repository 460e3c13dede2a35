// The list of greetings, in the order that they're given space.
import icons { Icon }
import extra/sortable { Sortable }
import ../press/lists
import ../press/paper { Greeting }
import ./stories { page_name }
import ./work

// The id of the greeting that's open in the editor.
var open_id: Int? = none

pub live open_greeting = work.current.greetings.first_where(greeting => greeting.id == @open_id)

pub fn open(id: Int) {
  @open_id = id
  Window.focus("greeting-title")
}

pub fn close() {
  id = replace(edit @open_id, none) else return
  Window.focus("greeting-{id}")
}

// Goes back to the list when the greeting that was open won't be in it.
pub fn leave() { @open_id = none }

fn is_untouched(greeting: Greeting) -> Bool { greeting.is_blank() and greeting.picture is none }

fn write_another() {
  // A blank greeting that was left behind is used again, so that they don't pile up.
  if not work.current.greetings.any(is_untouched) {
    work.change(paper => lists.add(edit paper.greetings, Greeting { id: 0 }))
  }

  if work.current.greetings.last_where(is_untouched) is some(greeting) { open(greeting.id) }
}

// Any part may be left out, so a greeting goes by the first that it has.
pub fn title_of(greeting: Greeting) -> Text {
  parts = [greeting.title[..], greeting.signature, greeting.message]
  if parts.first_where(part => not part.is_blank()) is some(part) { return part }
  if greeting.snapshot() is none { "Untitled greeting" } else { "A photo" }
}

pub fn whereabouts(id: Int) -> Text {
  page =
    work.printed.page_of_greeting(id) else return "Not printed until it has some words or a photo"
  page_name(page)
}

pub view GreetingList() {
  live greetings = work.current.greetings

  <div class="stack">
    <button id="write-greeting" on.click={write_another()}>
      <Icon name={icons.pen_line}/>"Write a greeting"
    </button>
    <p class="muted">
      if @greetings.is_empty() {
        "No greetings yet. Good wishes and snapshots fill the holes between the stories, ahead of anything invented."
      } else {
        "Those at the top get space first. Drag to put them in order, or click one to rewrite it."
      }
    </p>
    <Sortable
      class="ranking greetings"
      items={@greetings}
      id={greeting => greeting.id}
      name={greeting => title_of(greeting)}
      label="Greetings, in order"
      on.move={
        (id, to) = (value.id, value.to.index)
        work.change(paper => lists.move_to(edit paper.greetings, id, to))
      }
    >
      view row(greeting) {
        <button
          id="greeting-{greeting.id}"
          class="plain summary"
          aria-label="Edit {title_of(greeting)}"
          on.click={open(greeting.id)}
        >
          <strong>{title_of(greeting)}</strong>
          <small class="muted">{whereabouts(greeting.id)}</small>
        </button>
      }
    </Sortable>
  </div>
}
