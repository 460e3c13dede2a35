const small = Grid { columns: 4, rows: 8 }

type Column = Int where 0 <= it < 4
type Row = Int where 0 <= it < 8

test "a gap that's too short is passed over" {
  taken = [Rect { column: 1, span: 1, top: 2, height: 3 }]
  expect small.highest_gap(taken, 0, 2, 2)?.top == 0
  expect small.highest_gap(taken, 0, 2, 3)?.top == 5
  expect small.highest_gap(taken, 0, 2, 4) is none
  expect small.rows_below(taken, Rect { column: 0, span: 2, top: 0, height: 1 }) == 1
  expect small.rows_below(taken, Rect { column: 2, span: 2, top: 0, height: 1 }) == 7
}

expect small.holes([]) == [Rect { column: 0, span: 4, top: 0, height: 8 }]

test "with the holes, every cell is covered just once" (wishes: List<(Column, Column, Row, Row)>) {
  var taken = List<Rect>()
  for (column, span, top, height) in wishes {
    rect = Rect { column, span, top, height }
    if small.is_free(taken, rect) { taken.push(rect) }
  }

  all = taken + small.holes(taken)
  expect all.sum(rect => rect.area()) == 32
  for column in 0..4 {
    for row in 0..8 {
      expect all.count(it => it.column <= column < it.right() and it.top <= row < it.bottom()) == 1
    }
  }
}
