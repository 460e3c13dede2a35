// These are the published widths of Times New Roman and Arial Bold.
expect Font { face: :serif }.width("Times") == 611 + 278 + 778 + 444 + 389
expect Font { face: :sans_bold }.width("Aé’") == 722 + 556 + 278
expect Font { face: :serif }.space() == 250

expect Font { face: :serif, is_capitals: true }.width("ab") == 722 + 667
expect Font { face: :serif, stretch: 80 }.width("oo") == 800

test "characters that aren't in the tables get an estimate" {
  font = Font { face: :serif }
  expect font.width("家族") == 2100
  expect font.width("Да") == 1240
  expect font.width("e\u{301}") == font.width("e")
}

test "every face has a width for each character, and the characters are in order" {
  expect width_rows.size == Face.all.size + 1
  expect width_rows.all(row => row.size == width_rows[0].size)
  expect width_rows[0] == width_rows[0].sorted()
}

test "a family is as wide as any other emoji, and a soft hyphen takes no room" {
  font = Font { face: :serif }
  expect font.width("👨\u{200d}👩\u{200d}👧\u{200d}👦") == font.width("🎉")
  expect font.width("fam\u{ad}i\u{ad}ly") == font.width("family")
}
