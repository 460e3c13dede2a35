// A page is a grid of columns and rows, where a row is one line of the stories' text.
import json { Json }

pub data Grid is Json { columns: Size, rows: Size }
pub data Rect is Json { column: Size, span: Size, top: Size, height: Size }

pub fn Rect.right(self) -> Int { @column + @span }
pub fn Rect.bottom(self) -> Int { @top + @height }
pub fn Rect.area(self) -> Int { @span * @height }

// It begins lower than the other, or level with it and to its right.
pub fn Rect.is_after(self, other: Rect) -> Bool {
  @top > other.top or (@top == other.top and @column > other.column)
}

pub fn are_apart(a: Rect, b: Rect) -> Bool {
  a.right() <= b.column or b.right() <= a.column or a.bottom() <= b.top or b.bottom() <= a.top
}

pub spec fn is_within(inner: Rect, outer: Rect) -> Bool {
  outer.column <= inner.column < inner.right() <= outer.right()
    and outer.top <= inner.top < inner.bottom() <= outer.bottom()
}

// The bottom left corner that a block leaves free: its first `span` columns, below `top` rows.
pub data Notch { span: Size = 0, top: Size = 0 }

// The rectangles that a block with this notch takes up.
pub fn Rect.without(self, notch: Notch) -> List<Rect> {
  if notch.span == 0 { return [self] }
  [
    Rect { ..self, span: notch.span, height: notch.top },
    Rect { ..self, column: @column + notch.span, span: @span - notch.span },
  ]
}

// If `other` reaches into the rectangle at all, it's only into the notch.
fn keeps_to_notch(other: Rect, rect: Rect, notch: Notch) -> Bool {
  other.right() <= rect.column + notch.span and other.top >= rect.top + notch.top
}

pub fn Grid.area(self) -> Int { @columns * @rows }

pub fn Grid.holds(self, rect: Rect) -> Bool {
  0 <= rect.column < rect.right() <= @columns and 0 <= rect.top < rect.bottom() <= @rows
}

pub fn Grid.is_free(self, taken: [Rect], rect: Rect) -> Bool {
  @holds(rect) and taken.all(other => are_apart(other, rect))
}

// All of a rectangle is free, except perhaps its notch.
pub fn Grid.is_free_around(self, taken: [Rect], rect: Rect, notch: Notch) -> Bool {
  // If this were too fussy, fillers could have space that a story fits, and break no rule.
  claim if @is_free(taken, rect) { result }

  @holds(rect) and taken.all(other => are_apart(other, rect) or keeps_to_notch(other, rect, notch))
}

// Returns the highest free place of this size in these columns, from `first_row` down.
pub fn Grid.highest_gap(
  self,
  taken: [Rect],
  column: Size,
  span: Size,
  height: Size,
  notch: Notch = Notch {},
  first_row: Size = 0,
) -> Rect? {
  claim if result is some(gap) {
    @is_free_around(taken, gap, notch)
      and gap == Rect { column, span, top: gap.top, height }
      and gap.top >= first_row
  }

  // If there's none, then nothing as tall or taller is free in these columns either.
  claim every rect: Rect {
    if result is none
        and rect.column == column
        and rect.span == span
        and rect.top >= first_row
        and rect.height >= height > 0 {
      not @is_free_around(taken, rect, notch)
    }
  }

  var top: Int = first_row
  loop {
    invariant every rect: Rect {
      if rect.column == column
          and rect.span == span
          and rect.height >= height
          and first_row <= rect.top < top {
        not @is_free_around(taken, rect, notch)
      }
    }

    gap = Rect { column, span, top, height }
    if not @holds(gap) { return none }
    blocker = taken.first_where(
      other => not (are_apart(other, gap) or keeps_to_notch(other, gap, notch))
    ) else return gap
    top = blocker.bottom()
  }
}

// How many rows are free below a rectangle, across its whole width.
pub fn Grid.rows_below(self, taken: [Rect], rect: Rect) -> Int {
  claim if @is_free(taken, rect) {
    result >= 0 and @is_free(taken, Rect { ..rect, height: rect.height + result })
  }

  var floor = @rows
  for other in taken {
    if shares_columns(other, rect) and other.top >= rect.bottom() { floor = min(floor, other.top) }
  }

  floor - rect.bottom()
}

fn shares_columns(a: Rect, b: Rect) -> Bool { a.column < b.right() and b.column < a.right() }

// Divides all the free space into rectangles, from the top down.
pub fn Grid.holes(self, taken: [Rect]) -> List<Rect> {
  claim every hole in result { @is_free(taken, hole) }

  var holes = List<Rect>()
  while @next_hole(taken + copy holes) is some(hole) { holes.push(hole) }
  holes
}

pub fn Grid.largest_hole(self, taken: [Rect]) -> Rect? {
  claim if result is some(hole) { @is_free(taken, hole) }

  var largest: Rect? = none
  for top in [0] + taken.map(other => other.bottom()) {
    for column in 0..@columns {
      for span in 1..=@columns - column {
        row = Rect { column, span, top, height: 1 }
        if not @is_free(taken, row) { break }
        hole = Rect { ..row, height: 1 + @rows_below(taken, row) }
        if largest is not some(it) or hole.area() > it.area() { largest = hole }
      }
    }
  }

  largest
}

fn Grid.next_hole(self, taken: [Rect]) -> Rect? {
  claim if result is some(hole) { @is_free(taken, hole) }

  cell = try @first_free_cell(taken)
  var hole = Rect { ..cell, height: cell.height + @rows_below(taken, cell) }
  while @is_free(taken, Rect { ..hole, span: hole.span + 1 }) { hole.span += 1 }
  hole
}

fn Grid.first_free_cell(self, taken: [Rect]) -> Rect? {
  claim if result is some(cell) { @is_free(taken, cell) }

  var cells = List<Rect>()
  for column in 0..@columns {
    if @highest_gap(taken, column, 1, 1) is some(cell) { cells.push(cell) }
  }

  cells.min_by(cell => cell.top)
}
