// The list of greetings, in the order that they're given space.
import icons { Icon }
import extra/sortable { Sortable }
import ../press/lists
import ../press/paper { Greeting }
import ./listing { Summary, page_name }
import ./work

pub live open_greeting =
  work.current.greetings.first_where(greeting => listing.is_open(:greeting, greeting.id))

// Any part may be left out, so a greeting goes by the first that it has.
pub fn title_of(greeting: Greeting) -> Text {
  parts = [greeting.title[..], greeting.signature, greeting.message]
  if parts.first_where(part => not part.is_blank()) is some(part) { return part }
  if greeting.snapshot() is none { "Untitled greeting" } else { "A photo" }
}

pub fn whereabouts(id: Int) -> Text {
  page =
    work.printed.page_of_greeting(id) else return "Not printed until it has some words or a photo"
  page_name(page)
}

pub view GreetingList() {
  live greetings = work.current.greetings

  <div class="stack">
    <button id="write-greeting" on.click={listing.write_another(:greeting)}>
      <Icon name={icons.pen_line}/>"Write a greeting"
    </button>
    <p class="muted">
      if @greetings.is_empty() {
        "No greetings yet. Good wishes and snapshots fill the holes between the stories, ahead of anything invented."
      } else {
        "Those at the top get space first. Drag to put them in order, or click one to rewrite it."
      }
    </p>
    <Sortable
      class="ranking greetings"
      items={@greetings}
      id={greeting => greeting.id}
      name={greeting => title_of(greeting)}
      label="Greetings, in order"
      on.move={
        (id, to) = (value.id, value.to.index)
        work.change(paper => lists.move_to(edit paper.greetings, id, to))
      }
    >
      view row(greeting) {
        <Summary kind={:greeting} id={greeting.id} title={title_of(greeting)}>
          <small class="muted">{whereabouts(greeting.id)}</small>
        </Summary>
      }
    </Sortable>
  </div>
}
