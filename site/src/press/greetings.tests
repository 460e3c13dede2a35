// Checks an edition's greetings from the outside. The model of the room that one needs goes by the
// README, and shares no reckoning with card.stet or seats.stet.
import unicode
import ../sample
import ../testing/papers {
  crowded_paper, drawn_greetings, longest_wish, short_paper, tables, widest_greetings,
  with_any_pins,
}
import ./edition { Edition, PrintedGreeting, capital_height, check, compose }
import ./editing
import ./frame { Frame }
import ./ink { extent }
import ./paper { Dials, Emblem, Era, Greeting, Message, Paper, Snapshot }
import ./printing { PrintedLine, Role }
import ./reader { unbroken }
import ./room { deepest, filled_on, line_count }
import ./words { spell }

pub fn check_greetings(paper: Paper, edition: Edition) {
  written = paper.greetings.filter(it => {
    not unicode.words("{it.title} {it.message} {it.signature}").is_empty()
      or it.picture is some(:snapshot(_))
  })

  expect edition.greetings.size == written.size
  for i, greeting in written {
    printed = edition.greetings[i]
    check_words(greeting, printed)
    check_type(printed, edition)
    check_cuts(printed, edition.frame)
    check_box(greeting, printed)
    for span in 1..=edition.frame.columns {
      rows = rows_needed(greeting, printed, span, edition.frame)

      // It would have been given such a space, whether or not this layout happened to leave one.
      expect printed.formats.any(it => it.span == span and it.height <= rows)
      for page in 1..printed.seat.page {
        expect deepest(filled_on(edition, page, first: i + 1), span, none) < rows
      }
    }
  }

  // No page is added for nothing.
  for page in edition.pages[1..] {
    expect not page.blocks.is_empty() or edition.greetings.any(it => it.seat.page == page.number)
  }
}

fn lines_as(role: Role, printed: PrintedGreeting) -> List<PrintedLine> {
  printed.contents.lines.filter(line => line.look.role == role)
}

fn reads_as(lines: [PrintedLine], typed: Str) -> Bool {
  text = lines.sorted_by(line => line.y).map(line => spell(line.words)).join("")
  unicode.words(text) == unicode.words(typed)
}

fn check_words(greeting: Greeting, printed: PrintedGreeting) {
  expect reads_as(
    printed.contents.lines,
    "{greeting.title} {greeting.message} {greeting.signature}",
  )
  expect reads_as(lines_as(:title, printed), greeting.title)
  expect reads_as(lines_as(:message, printed), greeting.message)
}

fn check_type(printed: PrintedGreeting, edition: Edition) {
  for line in lines_as(:message, printed) { expect line.look.size == edition.frame.text_size }
  title = lines_as(:title, printed).first() else return
  for article in edition.articles {
    headline =
      article.pieces[0].lines.first_where(line => line.look.role == :headline) else continue
    expect title.look.size <= headline.look.size
    expect capital_height(title) <= capital_height(headline)
  }
}

// A line only ends between two letters if the word, or its part between hyphens, is too wide for
// any.
fn check_cuts(printed: PrintedGreeting, frame: Frame) {
  lines = printed.contents.lines
  texts = lines.map(line => spell(line.words))
  for i, line in lines {
    if unbroken(texts[i]).last() == "" { continue }

    before = unbroken(texts[..=i].join("")).last() else ""
    after = unbroken(texts[i + 1..].join("")).first() else ""
    width = line.look.font.width(before + after) * line.look.size / 1000
    expect width + 2 > printed.area.width - 2 * (frame.text_size * 3 / 4)
  }
}

// The border takes the outer 12 units of a box, and begins about 10 down.
fn check_box(greeting: Greeting, printed: PrintedGreeting) {
  (box, contents) = (printed.area, printed.contents)
  var floor = 24_000
  if contents.picture is some(it) {
    expect it.x > 12 and it.x + it.width < box.width - 12 and 1000 * it.y > floor
    floor = 1000 * (it.y + it.height)
  }

  for line in contents.lines {
    expect line.x > 12 and line.x + line.width < box.width - 12

    // A line's accents may reach the tails of the one above, as in a story's text.
    expect 1000 * line.y - 750 * line.look.size > floor
    floor = max(extent(line).1, 1000 * line.y)
  }

  expect floor < 1000 * (box.height - 12)
  if greeting.picture is none { expect contents.picture is none }
  if greeting.picture is some(:snapshot(snapshot)) {
    photo = contents.picture else panic("a photo was dropped")
    expect photo.width > 0 and photo.height > 0
    expect (100 * photo.height - snapshot.shape * photo.width).abs() <= max(snapshot.shape, 100)
  }
}

fn rows_needed(greeting: Greeting, printed: PrintedGreeting, span: Size, frame: Frame) -> Int {
  (size, row) = (frame.text_size, frame.leading())
  width = frame.width_of(span) - 2 * (size * 3 / 4)
  var depth = 2 * (size * 3 / 4) + row / 3
  if greeting.picture is some(:snapshot(snapshot)) {
    depth += min(width * snapshot.shape / 100, 500)
    if not printed.contents.lines.is_empty() { depth += size / 4 }
  }

  // These are the counts of words in the title, each paragraph, and the signature.
  typed = greeting.message.lines().map(line => unicode.words(line).size).filter(count => count > 0)
  counts = [unicode.words(greeting.title).size]
    + (if typed.size > 8 { [typed.sum()] } else { typed })
    + [unicode.words(greeting.signature).size]

  var words =
    printed.contents.lines.flat_map(line => line.words.map(word => (word, line.look.size)))
  for count in counts.filter(count => count > 0) {
    var end = 1
    while words[..end].count(it => it.0.gap > 0) < count { end += 1 }
    type_size = words[0].1
    lines = line_count(words[..end].map(it => it.0), width * 1000 / type_size)
    depth += lines * (type_size * 6 / 5) + type_size / 5
    words.remove_range(0, end)
  }

  depth.ceil_div(row)
}

test "any greetings keep the rules, with no news, a little, a lot, or any pins" (
  seed: u32,
  dials: Dials,
) {
  set_time_limit(300s)
  for paper in [Paper {}, short_paper(), crowded_paper(seed, dials), with_any_pins(seed, dials)] {
    _ = check(Paper { ..paper, dials, greetings: drawn_greetings(seed, 30) })
  }
}

test "the sample with three greetings is one page" {
  expect check(Paper { ..sample.retirement(), greetings: tables(3) }).pages.size == 1
}

test "greetings count when the size of the text is chosen" {
  paper = Paper { ..short_paper(), greetings: tables(12) }
  expect check(paper).pages.size == 1
  narrow = Paper { ..paper, dials: Dials { columns: 3 } }
  expect check(Paper { ..narrow, greetings: [] }).frame.text_size == 52
  edition = check(narrow)
  expect edition.frame.text_size < 52 and edition.pages.size == 1
}

test "sixty greetings go on after the news, give way to it, and leave pins where they are" {
  set_time_limit(120s)
  var paper = Paper { ..sample.retirement(), greetings: tables(60) }
  paper.greetings[0].message = longest_wish
  expect longest_wish.char_count() == 280
  expect check(paper).pages.map(page => page.blocks.size) == [8, 0]

  editing.apply(edit paper, it => it.dials.loudness = 11)
  shown = check(paper)
  expect not shown.pages[1].blocks.is_empty()
  pins = paper.stories.filter_map(story => shown.pin_for(story.id))[..2].map(pin => pin)
  editing.apply(edit paper, it => it.pins = pins)
  expect compose(paper) == shown

  editing.reshuffle(edit paper, shown, 1)
  shuffled = check(paper)
  for pin in pins { expect shuffled.pin_for(pin.id) == pin }
}

test "a change to what's printed of the greetings brings pins into force, and a blank one doesn't" {
  pin = compose(sample.retirement()).pin_for(3) else panic("the cake isn't in front")
  var paper = Paper { ..sample.retirement(), pins: [pin] }
  editing.apply(edit paper, it => it.greetings.push(Greeting { id: 1, picture: :emblem(:cake) }))
  expect paper.pins_in_force.is_empty()
  editing.apply(edit paper, it => it.greetings[0].title = "Hello")
  expect paper.pins_in_force == [pin]
}

test "the widest greetings are whole and inside their boxes, at the ends of every dial" {
  set_time_limit(120s)
  dials = Dials { columns: each(2, 6), loudness: each(1, 11), era: each(Era.all) }
  for letter in ["W", "家", "\u{fb04}"] {
    _ = check(Paper { ..sample.retirement(), dials, greetings: widest_greetings(letter) })
  }
}

test "a title is no larger than a headline that has shrunk below the text" {
  var paper = Paper { ..sample.retirement(), greetings: tables(1), dials: Dials { loudness: 1 } }
  paper.stories[7].headline = "\u{fb04}".repeat(35)
  edition = check(Paper { ..paper, dials: Dials { ..paper.dials, era: :victorian } })
  expect edition.greetings[0].contents.lines[0].look.size < edition.frame.text_size * 6 / 5
}
