import ./grid { are_apart }

const sheet = Grid { columns: 6, rows: 80 }

type Span = Int where 1 <= it <= 6
type Height = Int where 1 <= it <= 80

fn kinds(span: Size, height: Size) -> List<Kind> {
  divide(Rect { column: 0, span, top: 0, height }, sheet).map(slot => slot.kind)
}

expect kinds(3, 2) == [:strip]
expect kinds(3, 5) == [:box, :box]
expect kinds(1, 27) == [:box, :box, :box]
expect kinds(6, 70).last() == :guest_book

test "the slots fill their hole, and don't overlap" (span: Span, height: Height) {
  rects = divide(Rect { column: 0, span, top: 0, height }, sheet).map(slot => slot.rect)
  expect rects.sum(rect => rect.area()) == span * height
  for i, rect in rects { expect rects[..i].all(other => are_apart(other, rect)) }
}
