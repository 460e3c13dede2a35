import test_tabs { BrowserTab, css, open_tab }
import ../press/edition { compose }
import ../press/fillers { Filler }
import ../press/paper { Choices, Dials, Era, Story }
import ../press/piece { Piece }
import ../press/printing { PrintedLine }
import ../press/words { spell }
import ../sample
import ../testing/controls { open_paper, turn_columns, turn_headlines, turn_period }
import ../testing/papers { sample_at, short_paper, tables, widest_greetings }

with test_tabs

fn check_drawn(tab: BrowserTab, piece: Piece, story: Int) {
  group =
    ".page-{piece.block.page} .story-{story}[transform='translate({piece.area.x} {piece.area.y})']"
  check_lines(tab, group, piece.lines + piece.notices)
}

fn check_lines(tab: BrowserTab, group: Str, lines: [PrintedLine]) {
  expect tab.texts(css("{group} text")) == lines.map(line => Text(spell(line.words).trim()))
  for i, line in lines {
    place = "[x='{line.x}'][y='{line.y}'][font-size='{line.look.size}'][textLength='{line.width}']"
    expect tab.count(css("{group} text:nth-of-type({i + 1}).as-{line.look.role.name}{place}")) == 1
  }
}

test "every line is drawn once, on its own page, and at its own place and size" {
  set_time_limit(120s)
  tab = open_tab("/")
  turn_headlines(tab, 11)
  edition = compose(Paper { ..sample.retirement(), dials: Dials { loudness: 11 } })
  expect edition.pages.size == 2 and tab.count(css(".sheet")) == 2
  expect tab.count(css(".piece")) == edition.articles.sum(article => article.pieces.size)
  for article in edition.articles {
    for piece in article.pieces { check_drawn(tab, piece, article.story.id) }
  }

  for i, fillers in edition.fillers {
    expect tab.count(css(".page-{i + 1} .filler")) == fillers.size
    for Filler { area, .. } in fillers {
      expect tab.count(css(".page-{i + 1} .filler[transform='translate({area.x} {area.y})']")) == 1
    }
  }
}

test "every line of a greeting is drawn once, on its own page, and at its own place and size" {
  set_time_limit(120s)
  paper = Paper { ..sample.retirement(), greetings: tables(14) }
  (tab, edition) = (open_paper(paper), compose(paper))
  expect edition.pages.size == 2 and tab.count(css(".sheet")) == 2
  expect tab.count(css(".greeting")) == 14
  for it in edition.greetings {
    place = "[transform='translate({it.area.x} {it.area.y})']"
    check_lines(tab, ".page-{it.seat.page} .greeting-{it.greeting.id}{place}", it.contents.lines)
  }
}

test "as the browser draws them, 360 Ws are inside their box, and the photos are whole" {
  set_time_limit(300s)
  tab = open_paper(Paper { ..sample.retirement(), greetings: widest_greetings("W") })
  turn_columns(tab, each(2, 6))
  turn_headlines(tab, each(1, 11))
  for era in Era.all {
    turn_period(tab, era)
    expect tab.texts(css(".greeting-1 text")).join("") == "W".repeat(360)
    box = tab.bounding_box(css(".greeting-1 .mount"))
    for line in tab.bounding_boxes(css(".greeting-1 text")) {
      expect box.x < line.x and line.x + line.width < box.x + box.width
      expect box.y < line.y and line.y + line.height < box.y + box.height
    }

    expect tab.count(css(".greeting image[preserveAspectRatio='xMidYMid meet']")) == 2
  }
}

test "an ornament has no words, and keeps to its hole" {
  set_time_limit(120s)
  choices = Choices { has_weather: false, has_advertisements: false, has_guest_book: false }
  paper = Paper {
    ..short_paper(),
    greetings: tables(2),
    choices,
    dials: Dials { era: each(Era.all) },
  }

  (tab, fillers) = (open_paper(paper), compose(paper).fillers[0])
  (sheet, drawn) = (tab.bounding_box(css(".sheet")), tab.bounding_boxes(css(".ornament")))
  expect drawn.size == fillers.size and tab.count(css(".filler text")) == 0
  scale = 2100.0 / sheet.width
  for i, box in drawn {
    (area, top) = (fillers[i].area, (box.y - sheet.y) * scale)
    expect ((box.x - sheet.x) * scale - F64(area.x)).abs() < 8.0
    expect (box.width * scale - F64(area.width)).abs() < 8.0
    expect F64(area.y) < top and top + box.height * scale < F64(area.y + area.height + 8)
  }
}

test "the lead's color goes by its own number, and the masthead's by the dial" {
  set_time_limit(120s)
  (dial, number) = (each(7, 8), each(7, 8))
  tab = open_paper(sample_at(dial, [(1, number), (2, 11)]))
  expect tab.count(css(".sheet.page-1.is-loud")) == if dial == 8 { 1 } else { 0 }
  expect tab.texts(css(".is-loud-lead .as-headline")).join(" ")
    == if number == 8 { "Margaret Retires at Last" } else { "" }
}

test "a lead that follows the dial takes its color from that, and not from a blank story above" {
  set_time_limit(120s)
  (dial, number) = each((7, 11), (8, 1))
  var paper = sample_at(dial, [])
  paper.stories.insert(0, Story { id: 9, loudness: number })
  expect (open_paper(paper).count(css(".story-1.is-loud-lead")) > 0) == (dial == 8)
}
