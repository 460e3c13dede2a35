// The list of stories, in order of importance.
import icons { Icon }
import extra/sortable { Sortable }
import ../press/lists
import ../press/paper { Story }
import ./listing { Summary, page_name }
import ./paste { PasteDialog }
import ./pinning { PinButton }
import ./work

pub live open_story = work.current.stories.first_where(story => listing.is_open(:story, story.id))

pub fn title_of(story: Story) -> Text {
  if story.headline.is_blank() { "Untitled story" } else { story.headline }
}

// Says where a story has ended up.
pub fn whereabouts(id: Int) -> Text {
  article = work.printed.article(id) else return "Not printed until it has some words"
  pages = article.pieces.map(piece => piece.block.page)
  (first, last) = (pages.first() else 1, pages.last() else 1)
  if last == first { page_name(first) } else { "{page_name(first)}, ends on page {last}" }
}

pub view StoryList() {
  var is_pasting = false
  live stories = work.current.stories

  <div class="stack">
    <div class="row starters">
      <button
        id="paste"
        on.click={
          listing.forget(:story)
          @is_pasting = true
        }
      >
        <Icon name={icons.clipboard_paste}/>"Paste in news"
      </button>
      <button on.click={listing.write_another(:story)}>
        <Icon name={icons.pen_line}/>"Write a story"
      </button>
    </div>
    <p class="muted">
      if @stories.is_empty() {
        "No news yet. Paste some in or write a story, and a front page will grow around it."
      } else {
        "The most important story goes first. Drag to rank them, click one to rewrite it, or pin one to hold its place."
      }
    </p>
    <Sortable
      class="ranking"
      items={@stories}
      id={story => story.id}
      name={story => title_of(story)}
      label="Stories, most important first"
      on.move={
        (id, rank) = (value.id, value.to.index)
        work.change(paper => lists.move_to(edit paper.stories, id, rank))
      }
    >
      view row(story) { <StoryRow story={story}/> }
    </Sortable>
    if @is_pasting { <PasteDialog on.close={@is_pasting = false}/> }
  </div>
}

view StoryRow(story: Story) {
  <Summary kind={:story} id={story.id} title={title_of(story)}>
    <small class="muted">
      "{story.word_count().with_noun("word", "words")} · {whereabouts(story.id)}"
    </small>
    if story.loudness is some(number) { <small class="muted">"Loudness {number}"</small> }
    if pinning.has_slipped(story.id) { <small class="warning">"No room for its pin"</small> }
  </Summary>
  <PinButton class="ghost icon pin" label="Pin {title_of(story)}" id={story.id}/>
}
