import ./grid { are_apart }

const sheet = Grid { columns: 6, rows: 80 }

type Span = Int where 1 <= it <= 6
type Height = Int where 1 <= it <= 80

fn kinds(span: Size, height: Size) -> List<Kind> {
  divide(Rect { column: 0, span, top: 0, height }).map(slot => slot.kind)
}

expect kinds(3, 2) == [:strip]
expect kinds(3, 5) == [:box, :box]
expect kinds(1, 27) == [:box, :box, :box]

test "a guest book takes the foot of a page that has little news" {
  news = [
    Rect { column: 0, span: 5, top: 0, height: 20 },
    Rect { column: 5, span: 1, top: 0, height: 70 },
  ]
  expect guest_book(sheet, news) == [Rect { column: 0, span: 5, top: 28, height: 52 }]
  expect guest_book(sheet, [Rect { column: 0, span: 6, top: 0, height: 60 }]).is_empty()
}

test "the slots fill their hole, and don't overlap" (span: Span, height: Height) {
  rects = divide(Rect { column: 0, span, top: 0, height }).map(slot => slot.rect)
  expect rects.sum(rect => rect.area()) == span * height
  for i, rect in rects { expect rects[..i].all(other => are_apart(other, rect)) }
}
