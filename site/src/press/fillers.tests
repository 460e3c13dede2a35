import ./words { spell }

const front = Frame { columns: 5, text_size: 30 }

const lost = Blurb {
  title: "Lost",
  text: "One hat, last seen in a high wind.",
  sign_off: "Reward",
  emblem: :wind,
}

fn text_of(lines: [PrintedLine]) -> Text { lines.map(line => spell(line.words)).join("").trim() }

fn area(width: Int, rows: Int) -> Area {
  Area { x: 0, y: 0, width, height: rows * front.leading() }
}

fn shown(rows: Int) -> (Text, Bool) {
  (lines, emblem) = display(lost, area(356, rows), front, Font { face: :slab })
  (text_of(lines), emblem is not none)
}

test "a smaller box loses the emblem, and then its last words" {
  expect shown(9) == ("Lost One hat, last seen in a high wind. Reward", true)
  expect shown(6) == ("Lost One hat, last seen in a high wind. Reward", false)
  expect shown(3) == ("Lost", false)
}

expect text_of(one_liner(lost, area(900, 1), front)) == "Lost: One hat, last seen in a high wind."
expect text_of(one_liner(lost, area(300, 1), front)) == "Lost: Reward"

test "an empty page has the weather once, advertisements that differ, and a guest book" {
  fillers = plug([Page.front(front.grid(), [])], [], front, :postwar, Choices {}, each(0..5))[0]
  texts = fillers.map(filler => text_of(filler.lines))
  expect texts.count(text => text.starts_with("The Weather")) == 1
  expect Set.of(texts).size == texts.size
  expect fillers.count(filler => filler.slot.kind == :guest_book) == 1
}

test "any title of the guest book is whole, and no deeper than the usual one" {
  title = each(" ", "Sign Here", "W".repeat(40), "WWWWWWWWWWWW ".repeat(3), "家".repeat(40))
  (narrowest, era) = (area(front.width_of(2), 30), each(Era.all))
  (usual, book) = (guest_book("", narrowest, front, era), guest_book(title, narrowest, front, era))
  heading = if title == " " { "Signed by Those Present" } else { title.trim() }
  expect text_of(book) == "{heading} Readers are invited to leave a name and a kind word."
  expect book[book.size - 1].y <= usual[usual.size - 1].y
  for line in book {
    expect width_of(line.words) <= line.look.measure_of(narrowest.width)
  }
}
