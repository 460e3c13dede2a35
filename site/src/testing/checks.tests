// `check` lays a paper out and judges the edition from the outside: against the text as it was
// typed, and by where things are on the sheet. That covers the measuring and the geometry, which
// the proofs don't.
import unicode
import ../press/edition { Edition, compose }
import ../press/grid { Grid, Rect }
import ../press/paper { Paper }
import ../press/words { spell }
import ./checks/fillers { check_fillers }
import ./checks/greetings { check_greetings }
import ./checks/ink { check_ink }
import ./checks/nearness { check_nearness }
import ./checks/pictures { check_pictures }
import ./checks/reader { check_cuts, check_reading }
import ./checks/room { check_room, filled_on }
import ./checks/sizes { check_headlines }

pub fn check(paper: Paper) -> Edition {
  edition = compose(paper)
  expect edition.articles.first().map(lead => lead.pieces[0].block.page) is none | some(1)
  check_words(paper, edition)
  check_reading(paper, edition)
  check_cuts(edition)
  check_headlines(edition)
  check_fillers_give_way(edition)
  check_room(edition)
  check_nearness(paper, edition)
  check_pictures(edition)
  check_ink(edition)
  check_greetings(paper, edition)
  check_fillers(paper, edition)
  for i, page in edition.pages {
    check_tiling(page.taken + filled_on(edition, i + 1), page.grid)
  }

  edition
}

pub fn check_words(paper: Paper, edition: Edition) {
  for story in paper.stories {
    typed = unicode.words(
      "{story.headline} {story.subheading} {story.caption()} {story.byline} {story.body}"
    )
    pieces = edition.articles.filter(it => it.story.id == story.id).flat_map(it => it.pieces)
    printed = pieces.flat_map(piece => piece.lines).map(line => spell(line.words)).join("")
    expect unicode.words(printed) == typed
    expect pieces.map(piece => piece.block.page) == pieces.map(piece => piece.block.page).sorted()
  }
}

// On a page that sends a reader on, fillers never have seven rows of a column, one under another,
// anywhere lower than the story's first part there, or level with it and to its right.
fn check_fillers_give_way(edition: Edition) {
  for article in edition.articles {
    pages = article.pieces.map(piece => piece.block.page)
    for number in pages[0]..pages[pages.size - 1] {
      page = edition.pages[number - 1]
      first = article.pieces.first_where(piece => piece.block.page == number)?.block.rect
      for column in 0..page.grid.columns {
        for top in 0..page.grid.rows {
          if first is some(it) and (top, column) < (it.top, it.column) { continue }
          expect not page.grid.is_free(page.taken, Rect { column, span: 1, top, height: 7 })
        }
      }
    }
  }
}

fn check_tiling(rects: [Rect], grid: Grid) {
  expect rects.sum(rect => rect.area()) == grid.area()
  for i, rect in rects { expect grid.is_free(rects[..i], rect) }
}
