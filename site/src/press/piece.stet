// Pours a galley into the blocks that the search gave it.
import ./faces { Font }
import ./frame { Area, Frame }
import ./galley { Galley, TextLine, leading_of, words_set }
import ./grid { Rect }
import ./manuscript { all_words }
import ./need { Head, Need, Rest }
import ./page { Block }
import ./printing { Look, PrintedLine, print_line, print_lines, words_printed }
import ./words { Word, measure }

// The part of a story that's in one block. Its lines are placed from the corner of `area`.
pub data Piece {
  block: Block,
  area: Area,
  lines: List<PrintedLine>,
  // These say where the story comes from and goes to.
  notices: List<PrintedLine>,
  // How far down the text begins.
  head_depth: Int,
}

pub spec fn words_of(pieces: [Piece]) -> [Word] {
  pieces.flat_map(piece => words_printed(piece.lines))
}

pub spec fn has_headline_size(lines: [PrintedLine], size: Int) -> Bool {
  every line in lines { line.look.role != :headline or line.look.size == size }
}

// The words of a story's first `items` items.
spec fn words_before(galley: Galley, items: Int) -> [Word] {
  if items == 0 { return [] }
  galley.story.headline + galley.story.subheading + words_set(galley.lines[..items - 1])
}

// `mark` is the letter by which a reader finds the rest of the story.
pub fn pour(galley: Galley, need: Need, blocks: [Block], front: Frame, mark: Str) -> List<Piece> {
  proved require blocks.sum(block => block.items) == galley.lines.size + 1
  claim words_of(result) == all_words(galley.story)
  claim every piece in result { has_headline_size(piece.lines, galley.headline.size) }
  claim result.map(piece => piece.block) == blocks

  var pieces = List<Piece>(), printed = 0
  for i, block in blocks {
    invariant printed == blocks[..i].sum(earlier => earlier.items)
      and printed <= galley.lines.size + 1
    invariant words_of(pieces) == words_before(galley, printed)
    invariant pieces.map(piece => piece.block) == blocks[..i]

    frame = front.for_page(block.page)
    var piece = fill_block(galley, Rest { need, printed }, block, frame)
    if i > 0 {
      piece.notices.push(continued_from(blocks[i - 1], block, mark, frame))
    }

    if blocks.get(i + 1) is some(next) {
      piece.notices.push(continued_on(next, block, mark, frame))
    }

    pieces.push(piece)
    printed += block.items
  }

  pieces
}

fn fill_block(galley: Galley, rest: Rest, block: Block, frame: Frame) -> Piece {
  spec end = rest.printed + block.items
  proved require end <= galley.lines.size + 1
  claim words_before(galley, rest.printed) + words_printed(result.lines)
    == words_before(galley, end)
  claim has_headline_size(result.lines, galley.headline.size) and result.block == block

  (head, height) = proportions(rest, block.rect)
  (area, head_depth) = (frame.area(block.rect), head.rows * frame.leading())
  is_opening = rest.printed == 0 and block.items > 0
  heading = if is_opening { print_head(galley, area.width, head_depth, frame) } else { [] }
  (from, to) = (max(rest.printed - 1, 0), max(rest.printed + block.items - 1, 0))
  text = print_text(galley.lines[from..to], places(head, block.rect.span, height, frame), frame)
  Piece { block, area, lines: heading + text, notices: [], head_depth }
}

// Returns the head, and the row at which the text ends. A block's spare rows go to its head, so
// that the text's columns are level and reach its foot.
fn proportions(rest: Rest, rect: Rect) -> (Head, Size) {
  head = rest.head(rect.span) else panic("the headline doesn't fit its block")
  needed = min(rest.whole_height(rect.span) else 0, rect.height)
  spare = min(rect.height - needed, 1)
  (Head { ..head, rows: head.rows + spare }, needed + spare)
}

fn print_head(galley: Galley, width: Int, depth: Int, frame: Frame) -> List<PrintedLine> {
  claim words_printed(result) == galley.story.headline + galley.story.subheading
  claim has_headline_size(result, galley.headline.size)

  head = galley.head_lines(width)
  (large, small) = (galley.headline, galley.subheading)
  top = (depth - galley.head_height(head)) / 2 + frame.leading() / 5
  below = top + head.headline.size * leading_of(large)
  headline =
    print_lines(head.headline, large, 0, top + large.size * 41 / 50, width, leading_of(large))
  headline + print_lines(head.subheading, small, 0, below + small.size, width, leading_of(small))
}

// Where each line of text begins, down one column and then down the next.
fn places(head: Head, span: Size, height: Size, frame: Frame) -> List<(Int, Int)> {
  var found = List<(Int, Int)>()
  for column in 0..span {
    for row in head.rows..height { found.push((frame.left_of(column), frame.baseline(row))) }
  }

  found
}

fn print_text(lines: [TextLine], places: [(Int, Int)], frame: Frame) -> List<PrintedLine> {
  claim words_printed(result) == words_set(lines)
  claim result.size == lines.size and every i in 0..lines.size { result[i].look == lines[i].look }

  var printed = List<PrintedLine>()
  for i, line in lines {
    invariant words_printed(printed) == words_set(lines[..i])

    (x, y) = places[i]
    printed.push(
      print_line(line.words, line.look, x + line.indent, y, frame.width_of(1) - line.indent)
    )
  }

  printed
}

const notice_font = Font { face: :serif_bold_italic }

fn continued_on(next: Block, block: Block, mark: Str, frame: Frame) -> PrintedLine {
  words = measure("Continued {directions(next, block, "on")} ({mark})", notice_font, 99_000)
  look = Look { role: :notice, font: notice_font, size: frame.text_size * 9 / 10, align: :right }
  (x, y) = (frame.left_of(block.rect.span - 1), frame.baseline(block.rect.height - 1))
  print_line(words, look, x, y, frame.width_of(1))
}

fn continued_from(previous: Block, block: Block, mark: Str, frame: Frame) -> PrintedLine {
  words = measure("({mark}) Continued {directions(previous, block, "from")}", notice_font, 99_000)
  look = Look { role: :notice, font: notice_font, size: frame.text_size * 11 / 10 }
  print_line(words, look, 0, frame.leading() * 3 / 2, frame.width_of(block.rect.span))
}

fn directions(other: Block, block: Block, preposition: Str) -> Text {
  if other.page == block.page {
    "{preposition} this page"
  } else {
    "{preposition} page {other.page}"
  }
}
