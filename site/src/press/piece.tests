import ./galley { set_all }
import ./head { need_of }
import ./headlines { Gauge, headline_types }
import ./manuscript { Manuscript }
import ./paper { Dials, Story }
import ./words { spell }

const front = Frame { columns: 4, text_size: 30 }

// The story has a head of four rows, and six lines unless it's given others.
fn poured(blocks: [Block], body: Str = "a\nb\nc\nd\ne\nf") -> List<Piece> {
  dials = Dials { loudness: 1 }
  story = Story { id: 1, headline: "Cat Found", body }
  measured = Manuscript(
    story,
    headline_types([story], dials, Gauge { quiet: 30, usual: 30 })[0],
    dials,
    front,
  )
  galley = set_all([measured], front).first() else panic("lost")
  if blocks.sum(block => block.items) != galley.lines.size + 1 { panic("the blocks don't add up") }
  pour(galley, need_of(galley, front), blocks, front, "A")
}

fn block(page: Size, span: Size, height: Size, items: Size) -> Block {
  Block { story: 0, page, rect: Rect { column: 0, span, top: 0, height }, items }
}

fn texts(lines: [PrintedLine]) -> List<Text> { lines.map(line => spell(line.words).trim()) }

test "text runs down the first column and then the second, and they end level" {
  lines = poured([block(1, 2, 7, 7)])[0].lines
  expect texts(lines) == ["Cat Found", "a", "b", "c", "d", "e", "f"]
  expect lines[1..].map(line => line.x) == [0, 30, 30, 518, 518, 518]
  expect lines[1..].map(line => line.y) == [171, 207, 243, 171, 207, 243]
}

test "each part of a broken story says where the other is" {
  pieces = poured([block(1, 1, 9, 5), block(2, 1, 4, 2)])
  expect pieces.map(piece => texts(piece.lines)) == [["Cat Found", "a", "b", "c", "d"], ["e", "f"]]
  expect texts(pieces[0].notices) == ["Continued on page 2 (A)"]
  expect texts(pieces[1].notices) == ["(A) Continued from page 1"]
  expect pieces[0].notices[0].y == 8 * 36 + 27
}

test "no two parts on a page are headed alike" {
  blocks = [1, 1, 1, 2, 2].map(page => block(page, 1, 7, 4))
  pieces = poured([block(1, 1, 9, 5)] + blocks, body: "a\n".repeat(24))
  expect pieces.map(piece => texts(piece.notices)) == [
    ["Continued on this page (A)"],
    ["(A) Continued from this page", "Continued on this page (A-2)"],
    ["(A-2) Continued from this page", "Continued on this page (A-3)"],
    ["(A-3) Continued from this page", "Continued on page 2 (A)"],
    ["(A) Continued from page 1", "Continued on this page (A)"],
    ["(A) Continued from this page"],
  ]
}

test "the notice that a story goes on keeps clear of a picture that reaches the block's foot" {
  head = Head { rows: 2, picture_span: 1, picture_rows: 10 }
  rest = Rest { need: Need { lines: 99, heads: [none, none, head] }, printed: 0 }
  notice = continued_on(block(2, 1, 99, 90), block(1, 2, 12, 10), rest, "A", front)
  expect notice.x + notice.width == front.width_of(1)
}
