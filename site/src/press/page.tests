import ./need { Head }

fn need(lines: Size) -> Need {
  Need { lines, heads: [none, Head { rows: 3 }, Head { rows: 2 }] }
}

fn empty_page(needs: List<Need>) -> Page { Page.front(Grid { columns: 2, rows: 20 }, needs) }

test "a block is refused if it overlaps, leaves the page or is too small" {
  var page = empty_page([need(10), need(10)])
  page.place(0, Rect { column: 0, span: 1, top: 0, height: 13 })
  page.place(1, Rect { column: 0, span: 2, top: 12, height: 7 })
  page.place(1, Rect { column: 1, span: 1, top: 8, height: 13 })
  page.place(1, Rect { column: 1, span: 1, top: 0, height: 7 })
  expect page.printed == [11, 0]
}

test "a hole goes to a waiting story that fits it, even the least important" {
  var page = empty_page([need(28), need(50), need(2)])
  page.place(0, Rect { column: 0, span: 2, top: 0, height: 16 })
  page.fill_up()
  expect page.printed == [29, 0, 3]
  expect page.taken[1] == Rect { column: 0, span: 2, top: 16, height: 3 }
}

test "the next page goes on from where this one stopped" {
  var front = empty_page([need(50)])
  front.fill_up()
  expect front.printed == [1 + 35] and front.has_waiting_story()

  var second = front.next(front.grid)
  second.fill_up()
  expect second.blocks.map(block => (block.page, block.items)) == [(2, 15)]
  expect not second.has_waiting_story()
}

test "the front page refuses a block that would leave the lead no room" {
  var page = empty_page([Need { lines: 0, heads: [none, none, Head { rows: 12 }] }, need(2)])
  page.place(1, Rect { column: 0, span: 1, top: 4, height: 5 })
  expect page.blocks.is_empty()
  page.place(1, Rect { column: 0, span: 1, top: 3, height: 5 })
  page.fill_up()
  expect page.printed == [1, 3]
}

const photo = Need {
  lines: 2,
  heads: [none, none, Head { rows: 3, picture_span: 1, picture_rows: 17 }],
}

test "a waiting story has first call on the space beside a picture" {
  var page = empty_page([photo, need(9)])
  page.fill_up()
  expect page.printed == [3, 10]
  expect page.blocks[1].rect == Rect { column: 0, span: 1, top: 5, height: 12 }
}

test "a story with a picture can close round one that's already there" {
  var page = empty_page([photo, need(9)])
  page.place(1, Rect { column: 0, span: 1, top: 4, height: 12 })
  expect page.blocks.is_empty()
  page.place(1, Rect { column: 0, span: 1, top: 5, height: 12 })
  page.fill_up()
  expect page.printed == [3, 10]
}

fn rects(page: Page, story: Size) -> List<(Int, Int, Int)> {
  parts = page.blocks.filter(block => block.story == story)
  parts.map(it => (Int(it.rect.column), Int(it.rect.top), Int(it.rect.height)))
}

test "a story's next part is refused above the last, or level and to its left" {
  var page = empty_page([need(50)])
  page.place(0, Rect { column: 1, span: 1, top: 8, height: 12 })
  for top in [0, 8, 9] { page.place(0, Rect { column: 0, span: 1, top, height: 7 }) }
  expect rects(page, 0) == [(1, 8, 12), (0, 9, 7)]
}

test "a story goes on in the lower end of a tall hole, and another may have the top" {
  var page = empty_page([need(50), need(2)])
  page.place(0, Rect { column: each(0, 1), span: 1, top: 8, height: 12 })
  page.fill_up()
  expect rects(page, 0) is [(0, 8, 12), (1, 8, 12)] | [(1, 8, 12), (0, 9, 11)]
  expect rects(page, 1) == [(0, 0, 3)] and page.has_waiting_story()
}

test "a story doesn't pass over a narrow space for a wider one that's lower" {
  var page = empty_page([need(50), need(1)])
  page.place(0, Rect { column: 0, span: 1, top: 0, height: 8 })
  page.place(1, Rect { column: 0, span: 2, top: 8, height: 3 })
  page.fill_up()
  expect rects(page, 0) == [(0, 0, 8), (1, 0, 8), (0, 11, 9)]
}
