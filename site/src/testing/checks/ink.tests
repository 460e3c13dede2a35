// Checks where an edition's ink falls on the sheet.
import ../../press/edition { Edition }
import ../../press/frame { Area, Frame, margin, sheet_height, sheet_width }
import ../../press/grid { Rect }
import ../../press/masthead { dateline, folio }
import ../../press/piece { Piece }
import ../../press/printing { PrintedLine }
import ../../press/words { spell }

// The ink of a line reaches about seven tenths of its size above the baseline.
pub fn ink(line: PrintedLine) -> Area {
  height = line.look.size * 7 / 10
  Area { x: line.x, y: line.y - height, width: line.width, height }
}

pub fn overlap(a: Area, b: Area) -> Bool {
  a.x < b.x + b.width and b.x < a.x + a.width and a.y < b.y + b.height and b.y < a.y + a.height
}

pub fn moved(area: Area, corner: Area) -> Area {
  Area { ..area, x: corner.x + area.x, y: corner.y + area.y }
}

pub fn pieces_on(edition: Edition, page: Int) -> List<Piece> {
  edition.articles.flat_map(article => article.pieces.filter(piece => piece.block.page == page))
}

// Nothing is printed over anything else, or in a corner that its story gave up.
pub fn check_ink(edition: Edition) {
  for i, fillers in edition.fillers {
    (pieces, frame) = (pieces_on(edition, i + 1), edition.frame.for_page(i + 1))
    greetings = edition.greetings.filter(it => it.seat.page == i + 1)
    boxes = fillers.map(filler => filler.area) + greetings.map(it => it.area)
    for area in pieces.map(piece => piece.area) + boxes { check_margins(area, i + 1) }
    for at, box in boxes { expect not boxes[..at].any(other => overlap(box, other)) }
    for filler in fillers { check_within(filler.lines, filler.emblem?.1, filler.area) }
    for at, piece in pieces {
      check_within(piece.lines + piece.notices, piece.picture, piece.area)
      check_headline_is_clear(piece, frame)

      // This goes by where the others are, so it doesn't rely on the corner's being recorded.
      neighbors = pieces[..at].filter(other => overlap(other.area, piece.area))
      not_its_own = boxes + neighbors.flat_map(inks_of)
      inks = inks_of(piece)
      for area in not_its_own { expect not inks.any(it => overlap(it, area)) }
      if corner_of(piece, frame) is some(corner) { expect not inks.any(it => overlap(it, corner)) }
    }
  }
}

// The top and the foot of a line's own letters, in thousandths of a unit.
pub fn extent(line: PrintedLine) -> (Int, Int) {
  reach = line.look.font.reach(spell(line.words))
  (1000 * line.y - reach.height * line.look.size, 1000 * line.y + reach.depth * line.look.size)
}

// There's clear paper between the rule at the top of a block, each line of its headline in turn,
// and all that's under that.
fn check_headline_is_clear(piece: Piece, frame: Frame) {
  headline = piece.lines.filter(line => line.look.role == :headline)
  if headline.is_empty() { return }

  var floor = 1000 * (frame.leading() / 4 + 3)
  for (top, foot) in headline.map(extent) {
    expect top > floor
    floor = foot
  }

  for line in piece.lines[headline.size..] + piece.notices { expect extent(line).0 > floor }
  expect 1000 * (piece.picture?.y else piece.area.height) > floor
}

fn check_margins(area: Area, page: Int) {
  top = if page == 1 { dateline } else { folio }
  expect area.x >= margin and area.x + area.width <= sheet_width - margin
  expect area.y > top.y + top.height and area.y + area.height <= sheet_height - margin
}

fn check_within(lines: [PrintedLine], picture: Area?, area: Area) {
  var inks = lines.map(ink)
  if picture is some(it) { inks.push(it) }
  for i, it in inks {
    expect it.x >= 0 and it.y >= 0 and it.x + it.width <= area.width + 1
    expect it.y + it.height <= area.height
    expect not inks[..i].any(other => overlap(it, other))
  }
}

fn inks_of(piece: Piece) -> List<Area> {
  var inks = (piece.lines + piece.notices).map(ink)
  if piece.picture is some(it) { inks.push(it) }
  inks.map(it => moved(it, piece.area))
}

fn corner_of(piece: Piece, frame: Frame) -> Area? {
  (rect, notch) = (piece.block.rect, piece.block.notch)
  if notch.span == 0 { return none }
  frame.area(Rect {
    ..rect,
    span: notch.span,
    top: rect.top + notch.top,
    height: rect.height - notch.top,
  })
}
