import unicode

const roman = Font { face: :serif }

expect measure(" \n\t", roman, 9000).is_empty()
expect width_of(measure("on  no", roman, 9000)) == 1000 + 250 + 1000

test "only a word that's too wide is cut" {
  words = measure("no ooooooo on", roman, 1500)
  expect words.map(word => word.text) == ["no", "ooo", "ooo", "o", "on"]
  expect spell(words) == "no ooooooo on "
}

test "a cut never parts a letter from its accent" {
  words = measure("o\u{308}o\u{308}", roman, 500)
  expect words.map(word => word.text) == ["o\u{308}", "o\u{308}"]
}

test "measuring keeps every word, in order" (text: Text, widest: u16) {
  expected = unicode.words(text).map(word => "{word} ").join("")
  expect spell(measure(text, roman, widest)) == expected
}

test "a word that's short enough is only cut at its hyphens, however wide it is" {
  words = measure("oo-oooo oooooooo", roman, 1500, longest_uncut: 7)
  expect words.map(word => word.text) == ["oo-", "oooo", "ooo", "ooo", "oo"]
}
