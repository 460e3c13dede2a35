// Draws one page of an edition.
import ../press/edition { Edition }
import ../press/frame { sheet_height, sheet_width }
import ../press/paper { Greeting, Paper }
import ../press/style { is_loud }
import ./blocks { FillerBox, GreetingBox, StoryPiece, engraving_address }
import ./tops { FrontTop, InsideTop }

// `photo_address` finds a photo by its key.
pub view Sheet(edition: Edition, index: Size, paper: Paper, photo_address: fn(Str) -> Url?) {
  fn picture_of(id: Int) -> Url? {
    story = try paper.stories.first_where(story => story.id == id)
    match (try story.picture).source {
      :engraving(engraving) => engraving_address(engraving)
      :photo(key) => photo_address(key)
    }
  }

  fn photo_of(greeting: Greeting) -> Url? { photo_address((try greeting.snapshot()).photo) }

  (number, masthead, dials) = (index + 1, paper.masthead, paper.dials)

  <svg
    class="sheet era-{dials.era.name} page-{number}"
    class.is-loud={is_loud(dials)}
    viewBox="0 0 {sheet_width} {sheet_height}"
    role="group"
    aria-label="Page {number}"
  >
    // This runs past the edges, to cover paper of another shape, such as US Letter.
    <rect class="stock" x="-25%" y="-25%" width="150%" height="150%"/>
    if number == 1 {
      <FrontTop details={masthead} dials={dials}/>
    } else {
      <InsideTop details={masthead} dials={dials} number={number}/>
    }
    for article in edition.articles key article.story.id {
      for i, piece in article.pieces key i {
        if piece.block.page != number { continue }
        <g
          class="piece story-{article.story.id}"
          class.is-loud-lead={piece.block.story == 0 and is_loud(article.story.dials)}
          transform="translate({piece.area.x} {piece.area.y})"
        >
          <StoryPiece piece={piece} frame={edition.frame} picture={picture_of(article.story.id)}/>
        </g>
      }
    }
    for printed in edition.greetings key printed.greeting.id {
      if printed.seat.page != number { continue }
      <GreetingBox printed={printed} frame={edition.frame} photo={photo_of(printed.greeting)}/>
    }
    for i, filler in edition.fillers.get(index) else [] key i {
      <FillerBox filler={filler} frame={edition.frame} era={dials.era} pattern={i % 4}/>
    }
  </svg>
}
