import test_tabs { BrowserTab, css, open_tab }
import ../press/edition { compose }
import ../press/fillers { Filler }
import ../press/paper { Dials }
import ../press/piece { Piece }
import ../press/words { spell }
import ../sample

with test_tabs

fn check_drawn(tab: BrowserTab, piece: Piece, story: Int) {
  group =
    ".page-{piece.block.page} .story-{story}[transform='translate({piece.area.x} {piece.area.y})']"
  lines = piece.lines + piece.notices
  expect tab.texts(css("{group} text")) == lines.map(line => Text(spell(line.words).trim()))
  for i, line in lines {
    place = "[x='{line.x}'][y='{line.y}'][font-size='{line.look.size}'][textLength='{line.width}']"
    expect tab.count(css("{group} text:nth-of-type({i + 1}).as-{line.look.role.name}{place}")) == 1
  }
}

test "every line is drawn once, on its own page, and at its own place and size" {
  set_time_limit(120s)
  tab = open_tab("/")
  tab.type("Headlines", "10")  // The slider counts from 0.
  edition = compose(Paper { ..sample.retirement(), dials: Dials { loudness: 11 } })
  expect edition.pages.size == 2 and tab.count(css(".sheet")) == 2
  expect tab.count(css(".piece")) == edition.articles.sum(article => article.pieces.size)
  for article in edition.articles {
    for piece in article.pieces { check_drawn(tab, piece, article.story.id) }
  }

  for i, fillers in edition.fillers {
    expect tab.count(css(".page-{i + 1} .filler")) == fillers.size
    for Filler { area, .. } in fillers {
      expect tab.count(css(".page-{i + 1} .filler[transform='translate({area.x} {area.y})']")) == 1
    }
  }
}
