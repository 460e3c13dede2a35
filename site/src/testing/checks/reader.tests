// Reads an edition as a person would: by where the lines fall, and by what the notices say. It
// doesn't go by the order of any list.
import unicode
import ../../press/edition { Edition }
import ../../press/frame { Frame }
import ../../press/paper { Paper }
import ../../press/piece { Piece }
import ../../press/printing { PrintedLine }
import ../../press/words { spell }
import ./ink { pieces_on }

// From each story's beginning, the notices lead through all of its words, and nothing is left over.
pub fn check_reading(paper: Paper, edition: Edition) {
  var visited = 0
  for story in paper.stories {
    typed = "{story.headline} {story.subheading} {story.caption()} {story.byline} {story.body}"
    pieces = edition.article(story.id)?.pieces else []
    beginnings = pieces.filter(piece => notice_above(piece) is none)
    expect beginnings.size == min(pieces.size, 1)

    var text = "", next = beginnings.first().map(piece => copy piece)
    while next.take() is some(piece) {
      visited += 1
      expect visited <= edition.articles.sum(article => article.pieces.size)
      text += text_of(piece, edition.frame)
      next = follow(piece, edition)
    }

    expect unicode.words(text) == unicode.words(typed)
  }

  expect visited == edition.articles.sum(article => article.pieces.size)
}

// The head is read from the top down, then the caption, and then each column in turn.
fn text_of(piece: Piece, frame: Frame) -> Text {
  lines = piece.lines.sorted_by(line => match line.look.role {
    :headline | :subheading => (0, 0, line.y)
    :caption => (1, 0, line.y)
    else => (2, column_of(line, frame), line.y)
  })

  lines.map(line => spell(line.words)).join("")
}

fn column_of(line: PrintedLine, frame: Frame) -> Int {
  var column = 0
  while frame.left_of(column + 1) <= line.x { column += 1 }
  column
}

// A notice that's over all of a block's type says where it comes from.
fn notice_above(piece: Piece) -> Text? {
  notice = try piece.notices.first_where(it => piece.lines.all(line => it.y < line.y))
  if piece.lines.is_empty() { none } else { spell(notice.words).trim() }
}

// A notice that's after all of a block's text, and not over it, says where it goes.
fn notice_after(piece: Piece, frame: Frame) -> Text? {
  text = piece.lines.filter(line => line.look.role is :byline | :text)
  lower = piece.notices.filter(it => piece.lines.any(line => line.y <= it.y))
  notice = try lower.first_where(it => text.all(line => {
    (column_of(line, frame), line.y) < (column_of(it, frame), it.y)
  }))

  spell(notice.words).trim()
}

// Turns to the page that a block names. Just one block there has its letter and points back to it.
fn follow(piece: Piece, edition: Edition) -> Piece? {
  (above, after) = (notice_above(piece), notice_after(piece, edition.frame))
  expect piece.notices.size == [above, after].count(notice => notice is not none)

  here = piece.block.page
  (page, heading) = match unicode.words(try after) {
    ["Continued", "on", "this", "page", mark] => (Int(here), "{mark} Continued from this page")
    ["Continued", "on", "page", number, mark] => {
      expect number.to_int() is some(it) and here < it <= edition.pages.size
      (try number.to_int(), "{mark} Continued from page {here}")
    }
    else => panic("a notice doesn't say where to go")
  }

  found = pieces_on(edition, page).filter(it => it != piece and notice_above(it) == heading)
  expect found.size == 1

  // On the same page it's lower, or else level and wholly to the right.
  (from, to) = (piece.area, found[0].area)
  expect page > here or to.y > from.y or (to.y == from.y and to.x > from.x + from.width)
  found[0]
}

// A line only ends between two letters if the word, or its part between hyphens, is too wide for
// any. In a headline, the word has to have more than 35 characters too.
pub fn check_cuts(edition: Edition) {
  for article in edition.articles {
    lines = article.pieces.flat_map(piece => piece.lines)
    texts = lines.map(line => spell(line.words))
    for i, line in lines {
      if unbroken(texts[i]).last() == "" { continue }

      before = unbroken(texts[..=i].join("")).last() else ""
      after = unbroken(texts[i + 1..].join("")).first() else ""
      width = line.look.font.width(before + after) * line.look.size / 1000
      room = if line.look.role is :headline | :subheading {
        article.pieces[0].area.width
      } else {
        edition.frame.width_of(1)
      }

      // The widths of a word's parts are each rounded.
      expect width + 2 > room

      start = unicode.words(texts[..=i].join("")).last() else ""
      whole = start + (unicode.words(texts[i + 1..].join("")).first() else "")
      expect line.look.role != :headline or unicode.grapheme_count(whole) > 35
    }
  }
}

// The stretches of a text that a reader doesn't expect to see broken.
pub fn unbroken(text: Str) -> List<Text> {
  var stretches: List<Text> = [""]
  for char in text.chars {
    if char != ' ' { stretches[stretches.size - 1].push_char(char) }
    if char is ' ' | '-' | '–' | '—' | '/' { stretches.push("") }
  }

  stretches
}
