import unicode
import ./words { spell }

fn words_of(lines: [PrintedLine]) -> List<Text> {
  unicode.words(lines.map(line => spell(line.words)).join("")).map(word => Text(word))
}

test "the name and the motto are printed whole, inside their spaces" (
  masthead: Masthead,
  dials: Dials,
) {
  top = front(masthead, dials)
  for (text, lines, area) in [
    (masthead.name, top.name, plate),
    (masthead.motto, top.motto, left_ear),
  ] {
    expect words_of(lines) == unicode.words(text).map(word => Text(word))
    expect lines.all(line => area.x <= line.x and line.x + line.width <= area.x + area.width)
    expect lines.all(line => area.y < line.y < area.y + area.height)
  }
}

test "the dateline has no stray bullet when the place is blank" {
  top = front(Masthead { date: "May 1" }, Dials { era: :victorian })
  expect words_of(top.dateline).join(" ") == "Vol. I, No. 1 May 1 One Penny"
}
