// Checks an edition's greetings from the outside. The model of the room that one needs goes by the
// README, and shares no reckoning with card.stet or seats.stet.
import unicode
import ../../press/edition { Edition, PrintedGreeting }
import ../../press/frame { Frame }
import ../../press/paper { Greeting, Paper }
import ../../press/printing { PrintedLine, Role }
import ../../press/words { spell }
import ./ink { extent }
import ./reader { unbroken }
import ./room { deepest, filled_on, line_count }
import ./sizes { capital_height }

pub fn check_greetings(paper: Paper, edition: Edition) {
  written = paper.greetings.filter(it => {
    not unicode.words("{it.title} {it.message} {it.signature}").is_empty()
      or it.picture is some(:snapshot(_))
  })

  expect edition.greetings.size == written.size
  for i, greeting in written {
    printed = edition.greetings[i]
    check_words(greeting, printed)
    check_type(printed, edition)
    check_cuts(printed, edition.frame)
    check_box(greeting, printed)
    for span in 1..=edition.frame.columns {
      rows = rows_needed(greeting, printed, span, edition.frame)

      // It would have been given such a space, whether or not this layout happened to leave one.
      expect printed.formats.any(it => it.span == span and it.height <= rows)
      for page in 1..printed.seat.page {
        expect deepest(filled_on(edition, page, first: i + 1), span, none) < rows
      }
    }
  }

  // No page is added for nothing.
  for page in edition.pages[1..] {
    expect not page.blocks.is_empty() or edition.greetings.any(it => it.seat.page == page.number)
  }
}

fn lines_as(role: Role, printed: PrintedGreeting) -> List<PrintedLine> {
  printed.contents.lines.filter(line => line.look.role == role)
}

fn reads_as(lines: [PrintedLine], typed: Str) -> Bool {
  text = lines.sorted_by(line => line.y).map(line => spell(line.words)).join("")
  unicode.words(text) == unicode.words(typed)
}

fn check_words(greeting: Greeting, printed: PrintedGreeting) {
  expect reads_as(
    printed.contents.lines,
    "{greeting.title} {greeting.message} {greeting.signature}",
  )
  expect reads_as(lines_as(:title, printed), greeting.title)
  expect reads_as(lines_as(:message, printed), greeting.message)
}

fn check_type(printed: PrintedGreeting, edition: Edition) {
  for line in lines_as(:message, printed) { expect line.look.size == edition.frame.text_size }
  title = lines_as(:title, printed).first() else return
  for article in edition.articles {
    headline =
      article.pieces[0].lines.first_where(line => line.look.role == :headline) else continue
    expect title.look.size <= headline.look.size
    expect capital_height(title) <= capital_height(headline)
  }
}

// A line only ends between two letters if the word, or its part between hyphens, is too wide for
// any.
fn check_cuts(printed: PrintedGreeting, frame: Frame) {
  lines = printed.contents.lines
  texts = lines.map(line => spell(line.words))
  for i, line in lines {
    if unbroken(texts[i]).last() == "" { continue }

    before = unbroken(texts[..=i].join("")).last() else ""
    after = unbroken(texts[i + 1..].join("")).first() else ""
    width = line.look.font.width(before + after) * line.look.size / 1000
    expect width + 2 > printed.area.width - 2 * (frame.text_size * 3 / 4)
  }
}

// The border takes the outer 12 units of a box, and begins about 10 down.
fn check_box(greeting: Greeting, printed: PrintedGreeting) {
  (box, contents) = (printed.area, printed.contents)
  var floor = 24_000
  if contents.picture is some(it) {
    expect it.x > 12 and it.x + it.width < box.width - 12 and 1000 * it.y > floor
    floor = 1000 * (it.y + it.height)
  }

  for line in contents.lines {
    expect line.x > 12 and line.x + line.width < box.width - 12

    // A line's accents may reach the tails of the one above, as in a story's text.
    expect 1000 * line.y - 750 * line.look.size > floor
    floor = max(extent(line).1, 1000 * line.y)
  }

  expect floor < 1000 * (box.height - 12)
  if greeting.picture is none { expect contents.picture is none }
  if greeting.picture is some(:snapshot(snapshot)) {
    photo = contents.picture else panic("a photo was dropped")
    expect photo.width > 0 and photo.height > 0
    expect (100 * photo.height - snapshot.shape * photo.width).abs() <= max(snapshot.shape, 100)
  }
}

fn rows_needed(greeting: Greeting, printed: PrintedGreeting, span: Size, frame: Frame) -> Int {
  (size, row) = (frame.text_size, frame.leading())
  width = frame.width_of(span) - 2 * (size * 3 / 4)
  var depth = 2 * (size * 3 / 4) + row / 3
  if greeting.picture is some(:snapshot(snapshot)) {
    depth += min(width * snapshot.shape / 100, 500)
    if not printed.contents.lines.is_empty() { depth += size / 4 }
  }

  // These are the counts of words in the title, each paragraph, and the signature.
  typed = greeting.message.lines().map(line => unicode.words(line).size).filter(count => count > 0)
  counts = [unicode.words(greeting.title).size]
    + (if typed.size > 8 { [typed.sum()] } else { typed })
    + [unicode.words(greeting.signature).size]

  var words =
    printed.contents.lines.flat_map(line => line.words.map(word => (word, line.look.size)))
  for count in counts.filter(count => count > 0) {
    var end = 1
    while words[..end].count(it => it.0.gap > 0) < count { end += 1 }
    type_size = words[0].1
    lines = line_count(words[..end].map(it => it.0), width * 1000 / type_size)
    depth += lines * (type_size * 6 / 5) + type_size / 5
    words.remove_range(0, end)
  }

  depth.ceil_div(row)
}
