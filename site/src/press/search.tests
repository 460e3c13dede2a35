import ./need { Head, Need }

const sheet = Grid { columns: 4, rows: 40 }

fn need(lines: Size) -> Need {
  Need {
    lines,
    heads: [none, Head { rows: 5 }, Head { rows: 4 }, Head { rows: 3 }, Head { rows: 3 }],
  }
}

fn pages_for(lines: [Size], seed: Int) -> List<Page> {
  lay_out(Page.front(sheet, lines.map(need)), sheet, seed)
}

expect pages_for([], 0).map(page => page.blocks.size) == [0]

test "news that fits stays on one page, in one block a story, with the lead at the top" {
  pages = pages_for([40, 25, 20, 12], each(0..10))
  expect pages.size == 1
  expect pages[0].blocks.map(block => block.story).sorted() == [0, 1, 2, 3]
  expect pages[0].blocks.any(block => block.story == 0 and block.rect.top == 0)
}

test "a long lead is continued, so that the other stories can begin on the front page" {
  pages = pages_for([170, 20, 20], each(0..10))
  expect pages.size == 2
  expect pages[0].printed.all(count => count > 0)
}

test "a seed always gives the same page, and other seeds give others" {
  layouts = [0, 1, 2, 3, 4, 0].map(seed => pages_for([40, 25, 20, 12], seed)[0].taken)
  expect layouts[0] == layouts[5]
  expect layouts.count(layout => layout != layouts[0]) >= 3
}

test "the lead begins in front even if it only fits round a pinned story" {
  head = Head { rows: 10, picture_span: 3, picture_rows: 25 }
  lead = Need { lines: 2, heads: [none, none, none, none, head] }
  var front = Page.front(sheet, [lead, need(10), need(30), need(20)])
  front.place(1, Rect { column: 0, span: 1, top: 12, height: 15 })
  blocks = lay_out(front, sheet, each(0..10))[0].blocks
  expect blocks[0].story == 1 and blocks.any(block => block.story == 0 and block.rect.top == 0)
}
