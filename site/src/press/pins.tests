import ./need { Head }

const six = Grid { columns: 6, rows: 60 }

// Its headline needs two columns or more.
fn page_of(grid: Grid, lines: Size) -> Page {
  need = Need {
    lines,
    heads: List.filled_by(grid.columns + 1, span => if span < 2 { none } else { Head { rows: 4 } }),
  }

  Page.front(grid, [need, need])
}

const corner = Pin {
  id: 1,
  rect: Rect { column: 4, span: 2, top: 46, height: 14 },
  grid: six,
  is_whole: true,
}

expect place_for(corner, page_of(six, 20), 0) == corner.rect

test "a pinned story that grows moves up to stay whole" {
  expect place_for(corner, page_of(six, 40), 0) == Rect { ..corner.rect, top: 36, height: 24 }
}

test "on a coarser grid a pin keeps its corner, and widens for its headline" {
  three = Grid { columns: 3, rows: 30 }
  expect place_for(corner, page_of(three, 20), 0)
    == Rect { column: 1, span: 2, top: 16, height: 14 }
}

test "a pin gives way to an older one, and lets go if there's no room" {
  var page = page_of(six, 20)
  page.place(1, Rect { column: 4, span: 2, top: 50, height: 10 })
  expect place_for(corner, page, 0)?.top == 36
  page.place(1, Rect { column: 4, span: 2, top: 0, height: 50 })
  expect place_for(corner, page, 0) is none
}
