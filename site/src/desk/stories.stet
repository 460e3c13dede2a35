// The list of stories, in order of importance.
import icons { Icon }
import extra/sortable { Sortable }
import ../press/lists
import ../press/paper { Story }
import ./paste { PasteDialog }
import ./pinning { PinButton }
import ./work

// The id of the story that's open in the editor.
var open_id: Int? = none

pub live open_story = work.current.stories.first_where(story => story.id == @open_id)

pub fn open(id: Int) {
  @open_id = id
  Window.focus("headline")
}

pub fn close() {
  id = replace(edit @open_id, none) else return
  Window.focus("story-{id}")
}

// Goes back to the list when the story that was open won't be in it.
pub fn leave() {
  @open_id = none
  Window.focus("paste")
}

// A blank story that was left behind is used again, so that they don't pile up. One that was given
// a loudness isn't, since it has to keep that, and a new story follows the dial.
fn is_like_new(story: Story) -> Bool { story.is_blank() and story.loudness is none }

fn write_another() {
  if not work.current.stories.any(is_like_new) {
    work.change(paper => lists.add(edit paper.stories, Story { id: 0 }))
  }

  if work.current.stories.last_where(is_like_new) is some(story) { open(story.id) }
}

pub fn title_of(story: Story) -> Text {
  if story.headline.is_blank() { "Untitled story" } else { story.headline }
}

// Says where a story has ended up.
pub fn whereabouts(id: Int) -> Text {
  article = work.printed.article(id) else return "Not printed until it has some words"
  pages = article.pieces.map(piece => piece.block.page)
  (first, last) = (pages.first() else 1, pages.last() else 1)
  if last == first { page_name(first) } else { "{page_name(first)}, ends on page {last}" }
}

pub fn page_name(number: Int) -> Text {
  if number == 1 { "Front page" } else { "Page {number}" }
}

pub view StoryList() {
  var is_pasting = false
  live stories = work.current.stories

  <div class="stack">
    <div class="row starters">
      <button
        id="paste"
        on.click={
          @open_id = none
          @is_pasting = true
        }
      >
        <Icon name={icons.clipboard_paste}/>"Paste in news"
      </button>
      <button on.click={write_another()}><Icon name={icons.pen_line}/>"Write a story"</button>
    </div>
    <p class="muted">
      if @stories.is_empty() {
        "No news yet. Paste some in or write a story, and a front page will grow around it."
      } else {
        "The most important story goes first. Drag to rank them, click one to rewrite it, or pin one to hold its place."
      }
    </p>
    <Sortable
      class="ranking"
      items={@stories}
      id={story => story.id}
      name={story => title_of(story)}
      label="Stories, most important first"
      on.move={
        (id, rank) = (value.id, value.to.index)
        work.change(paper => lists.move_to(edit paper.stories, id, rank))
      }
    >
      view row(story) { <StoryRow story={story}/> }
    </Sortable>
    if @is_pasting { <PasteDialog on.close={@is_pasting = false}/> }
  </div>
}

view StoryRow(story: Story) {
  <button
    id="story-{story.id}"
    class="plain summary"
    aria-label="Edit {title_of(story)}"
    on.click={open(story.id)}
  >
    <strong>{title_of(story)}</strong>
    <small class="muted">
      "{story.word_count().with_noun("word", "words")} · {whereabouts(story.id)}"
    </small>
    if story.loudness is some(number) { <small class="muted">"Loudness {number}"</small> }
    if pinning.has_slipped(story.id) { <small class="warning">"No room for its pin"</small> }
  </button>
  <PinButton class="ghost icon pin" label="Pin {title_of(story)}" id={story.id}/>
}
