test "the grid reaches from margin to margin" {
  frame = Frame { columns: each(2..7), text_size: each(25, 31, 46), is_front: each(true, false) }
  grid = frame.grid()
  whole = frame.area(Rect { column: 0, span: grid.columns, top: 0, height: grid.rows })
  expect whole.x == 90 and whole.width == 1920
  expect 2880 - frame.leading() < whole.y + whole.height <= 2880
}
