import ./manuscript { HeadlineType, text_font }
import ./need { Head }
import ./paper { Dials }

const six = Grid { columns: 6, rows: 60 }

// Its headline needs two columns or more.
fn page_of(grid: Grid, lines: Size) -> Page {
  need = Need {
    lines,
    heads: List.filled_by(grid.columns + 1, span => if span < 2 { none } else { Head { rows: 4 } }),
  }

  Page.front(grid, [need, need, need, need])
}

const corner = Pin {
  id: 1,
  rect: Rect { column: 4, span: 2, top: 46, height: 14 },
  grid: six,
  is_whole: true,
}

expect place_for(corner, page_of(six, 20), 0, :any_free) == corner.rect

test "a pinned story that grows moves up to stay whole" {
  expect place_for(corner, page_of(six, 40), 0, :any_free)
    == Rect { ..corner.rect, top: 36, height: 24 }
}

test "on a coarser grid a pin keeps its corner, and widens for its headline" {
  three = Grid { columns: 3, rows: 30 }
  expect place_for(corner, page_of(three, 20), 0, :any_free)
    == Rect { column: 1, span: 2, top: 16, height: 14 }
}

test "a pin gives way to an older one, and lets go if there's no room" {
  var page = page_of(six, 20)
  page.place(1, Rect { column: 4, span: 2, top: 50, height: 10 })
  expect place_for(corner, page, 0, :any_free)?.top == 36
  page.place(2, Rect { column: 4, span: 2, top: 0, height: 50 })
  expect place_for(corner, page, 0, :any_free) == Rect { ..corner.rect, column: 2 }
  page.place(0, Rect { column: 0, span: 3, top: 0, height: 60 })
  expect place_for(corner, page, 3, :any_free) is none
}

test "a pinned story changes its width if that's nearer than moving" {
  wide = Pin { ..corner, rect: Rect { column: 0, span: 5, top: 0, height: 8 } }
  var page = page_of(six, 20)
  page.place(1, Rect { column: 4, span: 2, top: 0, height: 30 })
  expect place_for(wide, page, 0, :any_free) == Rect { column: 0, span: 4, top: 0, height: 9 }

  // In two columns, this one would have to begin 30 rows higher, and in three only 17.
  low = Pin { ..corner, rect: Rect { ..corner.rect, column: 0 } }
  expect place_for(low, page_of(six, 80), 0, :any_free)
    == Rect { column: 0, span: 3, top: 29, height: 31 }
}

test "of two places that are equally near, a pin takes the one on the right, or else the lower" {
  middle = Pin { ..corner, rect: Rect { column: 2, span: 2, top: 23, height: 14 } }
  var across = page_of(six, 20), down = page_of(six, 20)
  across.place(1, Rect { ..middle.rect, top: 0, height: 60 })
  expect place_for(middle, across, 0, :any_free) == Rect { ..middle.rect, column: 4 }
  down.place(1, Rect { column: 0, span: 6, top: 25, height: 10 })
  expect place_for(middle, down, 0, :any_free) == Rect { ..middle.rect, top: 35 }
}

test "a story that's too long to be whole anywhere keeps its corner, and all the depth there" {
  expect place_for(corner, page_of(six, 400), 0, :any_free) == corner.rect
}

fn manuscript(id: Int) -> Manuscript {
  Manuscript {
    id,
    dials: Dials {},
    headline_type: HeadlineType { font: text_font, size: 60 },
    headline: [],
    subheading: [],
    picture_shape: none,
    caption: [],
    byline: [],
    paragraphs: [],
  }
}

// A story that's this many rows deep, and has to be just this many columns wide.
fn rigid(span: Size, height: Size) -> Need {
  Need {
    lines: 0,
    heads: List.filled_by(7, it => if it == span { Head { rows: height } } else { none }),
  }
}

fn pin_at(id: Int, column: Size, span: Size, top: Size, height: Size) -> Pin {
  Pin { id, rect: Rect { column, span, top, height }, grid: six, is_whole: true }
}

// Each story's id is its rank. Returns the blocks' ids, columns, tops and heights.
fn held(needs: List<Need>, pins: [Pin]) -> List<(Int, Int, Int, Int)> {
  page = pinned_front(pins, List.filled_by(needs.size, id => manuscript(id)), needs, six)
  page.blocks
    .map(it => (Int(it.story), Int(it.rect.column), Int(it.rect.top), Int(it.rect.height)))
    .sorted()
}

test "the newer of two pins gives way to the lead, and goes no further than it has to" {
  needs = [rigid(6, 30), rigid(2, 10), rigid(2, 10)]
  (high, low) = (pin_at(1, 0, 2, 5, 10), pin_at(2, 4, 2, 40, 10))
  expect held(needs, [high, low]) == [(1, 0, 5, 10), (2, 4, 45, 10)]
  expect held(needs, [low, high]) == [(1, 0, 0, 10), (2, 4, 40, 10)]
}

test "a story that gives way doesn't take the place of a newer pin that leaves the lead room" {
  needs = [rigid(6, 40), rigid(2, 10), rigid(2, 10)]
  expect held(needs, [pin_at(1, 0, 2, 20, 10), pin_at(2, 0, 2, 10, 10)])
    == [(1, 2, 10, 10), (2, 0, 10, 10)]
}

test "a story that gives way may move sideways, be cut short or have no room" {
  expect held([rigid(4, 60), rigid(2, 10)], [pin_at(1, 1, 2, 20, 10)]) == [(1, 0, 20, 10)]

  pin = pin_at(1, 0, 2, 0, 30)
  expect held([rigid(6, 40), Need { ..rigid(2, 4), lines: 52 }], [pin]) == [(1, 0, 0, 20)]
  expect held([rigid(6, 40), rigid(2, 30)], [pin]).is_empty()
}

test "a pin that's older than the lead's gives way too" {
  expect held([rigid(6, 40), rigid(2, 10)], [pin_at(1, 0, 2, 20, 10), pin_at(0, 0, 6, 0, 40)])
    == [(0, 0, 0, 40), (1, 0, 40, 10)]
}

test "a second pin for a story doesn't hold its next part" {
  long = Need { ..rigid(2, 4), lines: 99 }
  pins = [0, 40].map(top => Pin { ..pin_at(0, 0, 2, top, 10), is_whole: false })
  expect held([long], pins) == [(0, 0, 0, 10)]
}
