import ./paper { Message, Snapshot }
import ./words { spell }

const front = Frame { columns: 5, text_size: 30 }

const from_jo = Greeting {
  id: 1,
  title: "Well Done",
  message: "Forty-one years, and never once late. Enjoy the tea!",
  signature: "Love, Jo",
}

fn card_of(greeting: Greeting, era: Era = :jazz_age) -> Card { Card(greeting, 36, era, front) }

fn texts(contents: Contents) -> List<Text> {
  contents.lines.map(line => Text(spell(line.words).trim()))
}

fn at_its_best(greeting: Greeting) -> Contents {
  best = card_of(greeting).formats(front)[0]
  card_of(greeting).print(best.span, best.height, front)
}

test "a greeting has its title, message and signature, and fewer rows in a wider box" {
  expect texts(at_its_best(from_jo))
    == ["Well Done", "Forty-one years,", "and never once", "late. Enjoy the tea!", "Love, Jo"]
  expect card_of(from_jo).formats(front).map(it => (it.span, it.height))
    == [(1, 8), (2, 6), (3, 6), (4, 6), (5, 6)]
}

test "an emblem is wanted, but is dropped from a box that only holds the words" {
  card = card_of(Greeting { ..from_jo, picture: :emblem(:cake) })
  expect card.formats(front)[0] == Format { span: 1, height: 9 }
  expect card.formats(front).has(Format { span: 1, height: 8 })
  expect card.print(1, 9, front).picture is not none and card.print(1, 8, front).picture is none
}

test "a photo keeps its shape, and a panorama would sooner have a wider box" {
  (shape, size) = each((66, (312, 205)), (300, (166, 500)), (33, (703, 231)))
  picture =
    at_its_best(Greeting { id: 1, picture: :snapshot(Snapshot { photo: "", shape }) }).picture
  expect picture.map(it => (it.width, it.height)) == size
}

test "a title shrinks a little sooner than be cut, in every period" {
  card = card_of(Greeting { id: 1, title: "Congratulations!" }, each(Era.all))
  expect texts(card.print(1, 4, front)) == ["Congratulations!"]
}

test "a word that one column would cut is given a wider box" {
  word = "Wolfeschlegelsteinhausenbergerdorff"
  expect texts(at_its_best(Greeting { id: 1, signature: word })) == [word]
}

test "a verse keeps its lines, unless there are more than eight" {
  (count, lines) = each((8, 8), (9, 1))
  message: Message = "a\n\n".repeat(count)
  expect at_its_best(Greeting { id: 1, message }).lines.size == lines
}
