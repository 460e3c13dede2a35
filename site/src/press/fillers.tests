import ./words { spell }

const front = Frame { columns: 5, text_size: 30 }

const lost = Blurb {
  title: "Lost",
  text: "One hat, last seen in a high wind.",
  sign_off: "Reward",
  emblem: :wind,
}

fn text_of(lines: [PrintedLine]) -> Text { lines.map(line => spell(line.words)).join("").trim() }

fn area(width: Int, rows: Int) -> Area {
  Area { x: 0, y: 0, width, height: rows * front.leading() }
}

fn shown(rows: Int) -> (Text, Bool) {
  (lines, emblem) = display(lost, area(356, rows), front, Font { face: :slab })
  (text_of(lines), emblem is not none)
}

test "a smaller box loses the emblem, and then its last words" {
  expect shown(9) == ("Lost One hat, last seen in a high wind. Reward", true)
  expect shown(6) == ("Lost One hat, last seen in a high wind. Reward", false)
  expect shown(3) == ("Lost", false)
}

expect text_of(one_liner(lost, area(900, 1), front)) == "Lost: One hat, last seen in a high wind."
expect text_of(one_liner(lost, area(300, 1), front)) == "Lost: Reward"

test "an empty page has the weather once, advertisements that differ, and a guest book" {
  fillers = plug([Page.front(front.grid(), [])], [], front, :postwar, each(0..5))[0]
  texts = fillers.map(filler => text_of(filler.lines))
  expect texts.count(text => text.starts_with("The Weather")) == 1
  expect Set.of(texts).size == texts.size
  expect fillers.count(filler => filler.slot.kind == :guest_book) == 1
}
