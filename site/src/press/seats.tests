// The front page has 67 rows, and the others have 74.
const front = Frame { columns: 2, text_size: 30 }

// Each greeting is one column wide and this many rows deep. Returns the page, column, top and
// height of its box.
fn seated(heights: [Size]) -> List<(Int, Int, Int, Int)> {
  wanted = heights.map(height => List.filled(1, Format { span: 1, height }))
  seats = seat_all(wanted, [Page.front(front.grid(), [])], front)
  seats.map(it => (Int(it.page), Int(it.rect.column), Int(it.rect.top), Int(it.rect.height)))
}

test "greetings take the highest places, from the left" {
  expect seated([10, 8, 5]) == [(1, 0, 0, 10), (1, 1, 0, 8), (1, 1, 8, 5)]
}

test "a greeting that has to wait lets a smaller one by" {
  expect seated([60, 60, 8, 7]) == [(1, 0, 0, 60), (1, 1, 0, 60), (2, 0, 0, 8), (1, 0, 60, 7)]
}

test "a box takes up a sliver, but leaves room for another box" {
  expect seated([64, 63]) == [(1, 0, 0, 67), (1, 1, 0, 63)]
}

test "a greeting takes a worse format sooner than wait" {
  shallow = List.filled(1, Format { span: 2, height: 62 })
  formats: List<Format> = [Format { span: 1, height: 8 }, Format { span: 2, height: 5 }]
  expect seat_all([shallow, formats], [], front)[1]
    == Seat { page: 1, rect: Rect { column: 0, span: 2, top: 62, height: 5 } }
}
