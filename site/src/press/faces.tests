// These are the published widths of Times New Roman and Arial Bold.
expect Font { face: :serif }.width("Times") == 611 + 278 + 778 + 444 + 389
expect Font { face: :sans_bold }.width("Aé’") == 722 + 556 + 278
expect Font { face: :serif }.space() == 250

expect Font { face: :serif, is_capitals: true }.width("ab") == 722 + 667
expect Font { face: :serif, stretch: 80 }.width("oo") == 800

test "characters that aren't in the tables get an estimate" {
  font = Font { face: :serif }
  expect font.width("家族") == 2100
  expect font.width("Да") == 1240
  expect font.width("e\u{301}") == font.width("e")
}

test "every face has a width for each character, and the characters are in order" {
  expect width_rows.size == Face.all.size + 1
  expect width_rows.all(row => row.size == width_rows[0].size)
  expect width_rows[0] == width_rows[0].sorted()
}

test "a family is as wide as any other emoji, and a soft hyphen takes no room" {
  font = Font { face: :serif }
  expect font.width("👨\u{200d}👩\u{200d}👧\u{200d}👦") == font.width("🎉")
  expect font.width("fam\u{ad}i\u{ad}ly") == font.width("family")
}

table Glyph | text: Str           | plain: Str {
  letter    | "a"                 | "a"
  accented  | "e\u{301}"          | "e"
  emoji     | "🎉"                | "🎉"
  skin_tone | "👍🏽"                | "🎉"
  joined    | "👩🏽\u{200d}🏫"      | "🎉"
  heart     | "❤\u{fe0f}"         | "🎉"
  keycap    | "1\u{fe0f}\u{20e3}" | "🎉"
  flag      | "🇬🇧"                | "🎉"
  soft      | "\u{ad}"            | ""
  no_width  | "\u{200b}"          | ""
}

test "text is as wide as what shows of it, however many characters make that up" (
  glyphs: List<Glyph>,
  face: Face,
  is_capitals: Bool,
) {
  font = Font { face, is_capitals }
  expect font.width(glyphs.map(glyph => glyph.text).join(""))
    == glyphs.sum(glyph => font.width(glyph.plain))
}
