// Pours a galley into the blocks that the search gave it.
import ./faces { Font }
import ./frame { Area, Frame }
import ./galley { Galley, TextLine, words_set }
import ./grid { Rect }
import ./head { break_caption, break_head, caption_depth, framed, height_of }
import ./manuscript { all_words, head_words }
import ./need { Head, Need, Rest }
import ./page { Block }
import ./printing { Look, PrintedLine, leading_of, print_line, print_lines, words_printed }
import ./words { Word, measure_uncut }

// The part of a story that's in one block. What's in it is placed from the corner of `area`.
pub data Piece {
  block: Block,
  area: Area,
  lines: List<PrintedLine>,
  // These say where the story comes from and goes to.
  notices: List<PrintedLine>,
  picture: Area?,
  // Where the text begins in each of its columns.
  column_tops: List<Int>,
}

pub spec fn words_of(pieces: [Piece]) -> [Word] {
  pieces.flat_map(piece => words_printed(piece.lines))
}

pub spec fn has_headline_size(lines: [PrintedLine], size: Int) -> Bool {
  every line in lines { line.look.role != :headline or line.look.size == size }
}

pub spec fn headline_in(lines: [PrintedLine]) -> [Word] {
  words_printed(lines.filter(line => line.look.role == :headline))
}

pub spec fn headline_of(pieces: [Piece]) -> [Word] {
  pieces.flat_map(piece => headline_in(piece.lines))
}

// The words of a story's first `items` items.
spec fn words_before(galley: Galley, items: Int) -> [Word] {
  if items == 0 { return [] }
  head_words(galley.story) + words_set(galley.lines[..items - 1])
}

// `mark` is the letter by which a reader finds the rest of the story.
pub fn pour(galley: Galley, need: Need, blocks: [Block], front: Frame, mark: Str) -> List<Piece> {
  proved require blocks.sum(block => block.items) == galley.lines.size + 1
  claim words_of(result) == all_words(galley.story)
  claim headline_of(result) == galley.story.headline
  claim every piece in result { has_headline_size(piece.lines, galley.headline().size) }
  claim result.map(piece => piece.block) == blocks

  var pieces = List<Piece>(), printed = 0
  for i, block in blocks {
    invariant printed == blocks[..i].sum(earlier => earlier.items)
      and printed <= galley.lines.size + 1
    invariant words_of(pieces) == words_before(galley, printed)
    invariant headline_of(pieces) == if printed == 0 { [] } else { galley.story.headline }

    frame = front.for_page(block.page)
    rest = Rest { need, printed }
    var piece = fill_block(galley, rest, block, frame)
    if i > 0 {
      piece.notices.push(continued_from(blocks[i - 1], block, mark_for(i, blocks, mark), frame))
    }

    if blocks.get(i + 1) is some(next) {
      piece.notices.push(continued_on(next, block, rest, mark_for(i + 1, blocks, mark), frame))
    }

    pieces.push(piece)
    printed += block.items
  }

  pieces
}

fn fill_block(galley: Galley, rest: Rest, block: Block, frame: Frame) -> Piece {
  spec end = rest.printed + block.items
  proved require end <= galley.lines.size + 1
  claim words_before(galley, rest.printed) + words_printed(result.lines)
    == words_before(galley, end)
  claim has_headline_size(result.lines, galley.headline().size) and result.block == block
  claim headline_in(result.lines)
    == if rest.printed == 0 and end > 0 { galley.story.headline } else { [] }

  head = proportions(rest, block.rect).0
  (area, span) = (frame.area(block.rect), block.rect.span)
  picture = picture_area(galley, head, span, frame)
  heading = if rest.printed == 0 and block.items > 0 {
    print_head(galley, area.width, head.rows * frame.leading(), frame)
      + print_caption(galley, picture)
  } else {
    []
  }

  (from, to) = (max(rest.printed - 1, 0), max(rest.printed + block.items - 1, 0))
  caption_rows = frame.rows_for(caption_depth(galley, picture.width))
  text = print_text(galley.lines[from..to], places(rest, block.rect, frame, caption_rows), frame)
  Piece {
    block,
    area,
    lines: heading + text,
    notices: [],
    column_tops: List.filled_by(span, column => first_row(head, span, column) * frame.leading()),
    picture: if head.picture_span > 0 {
      galley.story.picture_shape.map(shape => framed(picture, shape))
    } else {
      none
    },
  }
}

// Returns the head, and the row at which the text ends. A spare row goes to the head, so
// that the text reaches the foot of its block, unless it would push the text into a notch.
fn proportions(rest: Rest, rect: Rect) -> (Head, Size) {
  head = rest.head(rect.span) else panic("the headline doesn't fit its block")
  needed = min(rest.whole_height(rect.span) else 0, rect.height)
  spare = if rest.notch(rect.span).span > 0 { 0 } else { min(rect.height - needed, 1) }
  (Head { ..head, rows: head.rows + spare }, needed + spare)
}

fn print_head(galley: Galley, width: Int, depth: Int, frame: Frame) -> List<PrintedLine> {
  claim words_printed(result) == galley.story.headline + galley.story.subheading
  claim has_headline_size(result, galley.headline().size)
  claim headline_in(result) == galley.story.headline

  head = break_head(galley, width)
  (large, spacing, small) = (galley.headline(), galley.headline_spacing, galley.subheading)
  top = (depth - height_of(galley, head)) / 2 + frame.leading() / 5
  below = top + head.headline.size * spacing.leading
  headline = print_lines(head.headline, large, 0, top + spacing.baseline, width, spacing.leading)
  headline + print_lines(head.subheading, small, 0, below + small.size, width, leading_of(small))
}

// A picture takes the last columns of its block, so that the text begins at the left.
fn picture_area(galley: Galley, head: Head, span: Size, frame: Frame) -> Area {
  (width, inset) = (frame.width_of(max(head.picture_span, 1)), frame.text_size / 5)
  height = head.picture_rows * frame.leading() - caption_depth(galley, width) - inset
  Area { x: frame.width_of(span) - width, y: head.rows * frame.leading() + inset, width, height }
}

fn print_caption(galley: Galley, picture: Area) -> List<PrintedLine> {
  claim words_printed(result) == galley.story.caption
  claim every line in result { line.look.role == :caption }

  (lines, look) = (break_caption(galley, picture.width), galley.caption)
  baseline = picture.y + picture.height + leading_of(look)
  print_lines(lines, look, picture.x, baseline, picture.width, leading_of(look))
}

fn first_row(head: Head, span: Size, column: Int) -> Int {
  if column < span - head.picture_span { head.rows } else { head.rows + head.picture_rows }
}

const most_bare_rows = 6

// Where each line of text begins, down one column and then down the next. Text that ends beside
// its picture is shared evenly among the columns there. So is text that ends under it, if the last
// column could otherwise be bare too far down from the picture's foot.
fn places(rest: Rest, rect: Rect, frame: Frame, caption_rows: Int = 0) -> List<(Int, Int)> {
  (head, height) = proportions(rest, rect)
  (lines, beside) = (rest.need.lines, rect.span - head.picture_span)
  ends_beside = lines < beside * head.picture_rows
  (foot, lines_under) = (head.rows + head.picture_rows, lines - beside * head.picture_rows)
  leaves_bare = head.picture_span > 0
    and lines_under <= (rect.span - 1) * (height - foot)
    and caption_rows + rect.height - foot > most_bare_rows

  var found = List<(Int, Int)>()
  for column in 0..rect.span {
    end = if ends_beside {
      head.rows + (lines - column).ceil_div(beside)
    } else if leaves_bare {
      foot + (lines_under - column).ceil_div(rect.span)
    } else {
      height
    }

    for row in first_row(head, rect.span, column)..end {
      found.push((frame.left_of(column), frame.baseline(row)))
    }
  }

  found
}

fn print_text(lines: [TextLine], places: [(Int, Int)], frame: Frame) -> List<PrintedLine> {
  claim words_printed(result) == words_set(lines)
  claim result.size == lines.size and every i in 0..lines.size { result[i].look == lines[i].look }

  var printed = List<PrintedLine>()
  for i, line in lines {
    (x, y) = places[i]
    printed.push(
      print_line(line.words, line.look, x + line.indent, y, frame.width_of(1) - line.indent)
    )
  }

  printed
}

// The mark that leads to one of a story's blocks. Its second jump within a page is numbered, and so
// are any more, or two blocks there would say "(A) Continued from this page".
fn mark_for(at: Int, blocks: [Block], mark: Str) -> Text {
  jumps = blocks[..at].count(earlier => earlier.page == blocks[at].page)
  if jumps < 2 { mark } else { "{mark}-{jumps}" }
}

const notice_font = Font { face: :serif_bold_italic }

// This takes the place of the block's last line.
fn continued_on(next: Block, block: Block, rest: Rest, mark: Str, frame: Frame) -> PrintedLine {
  words = measure_uncut("Continued {directions(next, block, "on")} ({mark})", notice_font)
  look = Look { role: :notice, font: notice_font, size: frame.text_size * 9 / 10, align: :right }
  (x, y) = places(rest, block.rect, frame).last() else panic("the block has no lines")
  print_line(words, look, x, y, frame.width_of(1))
}

fn continued_from(previous: Block, block: Block, mark: Str, frame: Frame) -> PrintedLine {
  words = measure_uncut("({mark}) Continued {directions(previous, block, "from")}", notice_font)
  look = Look { role: :notice, font: notice_font, size: frame.text_size * 11 / 10 }
  print_line(words, look, 0, frame.leading() * 3 / 2, frame.width_of(block.rect.span))
}

fn directions(other: Block, block: Block, preposition: Str) -> Text {
  if other.page == block.page {
    "{preposition} this page"
  } else {
    "{preposition} page {other.page}"
  }
}
