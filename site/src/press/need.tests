fn block(span: Size, height: Size) -> Rect { Rect { column: 0, span, top: 0, height } }

const plain = Need { lines: 30, heads: [none, none, Head { rows: 5 }] }

test "a story needs its head, and its lines shared among its columns" {
  rest = Rest { need: plain, printed: 0 }
  expect rest.whole_height(2) == 5 + 15
  expect rest.items_held(block(2, 20)) == 31
  expect not rest.fits(block(1, 99))
}

test "a story that's broken off gives up a line to say so" {
  rest = Rest { need: plain, printed: 0 }
  expect rest.items_held(block(2, 19)) == 1 + 27
  expect rest.fits(block(2, 10)) and not rest.fits(block(2, 9))
}

test "the rest of a story fits any width, and a finished one fits nowhere" {
  rest = Rest { need: plain, printed: 28 }
  expect rest.whole_height(1) == 2 + 3
  expect rest.items_held(block(1, 5)) == 3
  expect not Rest { need: plain, printed: 31 }.fits(block(2, 99))
}

test "text runs beside a picture and then under it" {
  head = Head { rows: 4, picture_span: 2, picture_rows: 10 }
  short = Need { lines: 3, heads: [none, none, none, head] }
  long = Need { ..short, lines: 16 }
  expect Rest { need: short, printed: 0 }.whole_height(3) == 4 + 10
  expect Rest { need: long, printed: 0 }.whole_height(3) == 4 + 12
}

test "a block that a story fits always holds some of it" (lines: u8, printed: u8, height: u8) {
  need = Need { ..plain, lines }
  rest = Rest { need, printed }
  if rest.fits(block(2, height)) { expect rest.items_held(block(2, height)) > 0 }
}

test "text that ends well above the foot of its picture leaves a notch" {
  head = Head { rows: 4, picture_span: 1, picture_rows: 10 }
  need = Need { lines: 0, heads: [none, head, none, head] }
  notches = [0, 11, 12, 13].map(lines => Rest { need: Need { ..need, lines }, printed: 0 }.notch(3))
  expect notches.map(it => (it.span, it.top)) == [(2, 4), (2, 10), (2, 10), (0, 0)]
  expect Rest { need, printed: 0 }.notch(1) == Notch {}
}
