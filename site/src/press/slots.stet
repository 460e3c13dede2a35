// Cuts the holes that the stories and greetings have left into slots, which each take one filler.
import ./grid { Grid, Rect, is_within }

// A strip only has room for one line. A guest book takes what's too large to fill with boxes. An
// ornament has no words, and takes what nothing else is left for.
pub type Kind = strip | box | guest_book | ornament

pub data Slot { kind: Kind, rect: Rect }

pub const shallowest_box = 4
const usual_box = 9

pub fn slots(grid: Grid, taken: [Rect], has_guest_book: Bool) -> List<Slot> {
  claim every slot in result { grid.is_free(taken, slot.rect) }
  claim every slot in result { has_guest_book or slot.kind != :guest_book }

  book = guest_book(grid, taken)
  var found = List<Slot>()
  if has_guest_book { found += book.map(rect => Slot { kind: :guest_book, rect }) }
  for hole in grid.holes(taken + book) { found += divide(hole) }

  // These come last, so that the others are the same with a guest book or without.
  if not has_guest_book {
    for hole in book { found += divide(hole) }
  }

  found
}

// Covers all that's still free, with the largest panels that it can.
pub fn panels(grid: Grid, taken: [Rect]) -> List<Slot> {
  claim every slot in result { slot.kind == :ornament and grid.is_free(taken, slot.rect) }

  var found = List<Rect>()
  while grid.largest_hole(taken + copy found) is some(hole) { found.push(hole) }
  found.map(rect => Slot { kind: :ornament, rect })
}

// Returns the largest space at the foot of the page, if that's a sixth of it or more. A row of
// boxes is left between it and the stories.
fn guest_book(grid: Grid, taken: [Rect]) -> List<Rect> {
  claim every rect in result { grid.is_free(taken, rect) }

  var largest = List<Rect>(), least_area = grid.area() / 6
  for column in 0..grid.columns {
    for span in 2..=grid.columns - column {
      above = taken.filter(other => other.column < column + span and column < other.right())
      top = (above.map(other => other.bottom()).max() else 0) + usual_box - 1
      rect = Rect { column, span, top, height: max(grid.rows - top, 0) }
      if rect.area() > least_area and grid.is_free(taken, rect) {
        (largest, least_area) = ([rect], rect.area())
      }
    }
  }

  largest
}

fn divide(hole: Rect) -> List<Slot> {
  require hole.span > 0 and hole.height > 0
  claim every slot in result { is_within(slot.rect, hole) and slot.kind != :guest_book }

  if hole.height < shallowest_box { [Slot { kind: :strip, rect: hole }] } else { boxes(hole) }
}

// A shallow hole gets wide boxes. In a deep one, neighboring columns are cut at different rows.
fn boxes(hole: Rect) -> List<Slot> {
  require hole.height > 0
  claim every slot in result { is_within(slot.rect, hole) }

  var found = List<Slot>(), column = hole.column
  while column < hole.right() {
    invariant column >= hole.column and every slot in found { is_within(slot.rect, hole) }

    is_wide = if hole.height < 7 { true } else { hole.span > 3 and column % 4 == 1 }
    span = if is_wide { min(2, hole.right() - column) } else { 1 }
    found += stack(Rect { ..hole, column, span }, usual_box + column % 2)
    column += span
  }

  found
}

fn stack(strip: Rect, usual_height: Int) -> List<Slot> {
  require strip.span > 0 and usual_height >= usual_box
  claim every slot in result { is_within(slot.rect, strip) }

  var found = List<Slot>(), top = strip.top
  while top < strip.bottom() {
    left = strip.bottom() - top
    height = max(left / max((left + 4) / usual_height, 1), 1)
    found.push(Slot { kind: :box, rect: Rect { ..strip, top, height } })
    top += height
  }

  found
}
