// These are the published widths of Times New Roman and Arial Bold.
expect Font { face: :serif }.width("Times") == 611 + 278 + 778 + 444 + 389
expect Font { face: :sans_bold }.width("Aé’") == 722 + 556 + 278
expect Font { face: :serif }.space() == 250

expect Font { face: :serif, is_capitals: true }.width("ab") == 722 + 667
expect Font { face: :serif, stretch: 80 }.width("oo") == 800

test "characters that aren't in the tables get an estimate" {
  font = Font { face: :serif }
  expect font.width("家族") == 2100
  expect font.width("Աա") == 1240 and font.width("Ққ") == 1240
  expect font.width("e\u{301}") == font.width("e")
}

test "every face has a width for each character, and the characters are in order" {
  expect width_rows.size == Face.all.size + 1
  expect width_rows.all(row => row.size == width_rows[0].size)
  expect width_rows[0] == width_rows[0].sorted()
}

test "a family is as wide as any other emoji, and a soft hyphen takes no room" {
  font = Font { face: :serif }
  expect font.width("👨\u{200d}👩\u{200d}👧\u{200d}👦") == font.width("🎉")
  expect font.width("fam\u{ad}i\u{ad}ly") == font.width("family")
}

table Glyph | text: Str           | plain: Str {
  letter    | "a"                 | "a"
  accented  | "e\u{301}"          | "e"
  emoji     | "🎉"                | "🎉"
  skin_tone | "👍🏽"                | "🎉"
  joined    | "👩🏽\u{200d}🏫"      | "🎉"
  heart     | "❤\u{fe0f}"         | "🎉"
  keycap    | "1\u{fe0f}\u{20e3}" | "🎉"
  flag      | "🇬🇧"                | "🎉"
  soft      | "\u{ad}"            | ""
  no_width  | "\u{200b}"          | ""
}

test "text is as wide as what shows of it, however many characters make that up" (
  glyphs: List<Glyph>,
  face: Face,
  is_capitals: Bool,
) {
  font = Font { face, is_capitals }
  expect font.width(glyphs.map(glyph => glyph.text).join(""))
    == glyphs.sum(glyph => font.width(glyph.plain))
}

test "every face has a height and a depth for each character, and so has each that's borrowed" {
  expect reach_rows.size == 2 * Face.all.size
  expect reach_rows.all(row => row.size == width_rows[0].size)
  expect borrowed_rows.map(row => row.size) == List.filled(3, borrowed_rows[0].size)
  expect borrowed_rows[0] == borrowed_rows[0].sorted()
}

test "text reaches as far as its tallest and deepest letters, as they're drawn" {
  (poster, roman) = (Font { face: :poster, is_capitals: true }, Font { face: :serif_bold })
  expect poster.reach("tell") == Reach { height: 730, depth: 0 }
  expect poster.reach("jé") == Reach { height: 928, depth: 201 }
  expect poster.reach("je\u{301}") == poster.reach("jé")
  expect roman.reach("J").depth < 20 and roman.reach("y").depth > 200
  expect roman.reach("\u{200b}\u{ad}") == Reach {}
}

test "rare letters and emoji are given room, and other scripts are taken for plain capitals" {
  font = Font { face: :slab }
  expect font.reach("Ș").height < 760 and font.reach("Ș").depth > 240
  expect font.reach("Ẳ").height > 1140 and font.reach("Q\u{301}").height > 930
  expect font.reach("Ա家") == Reach { height: 729, depth: 0 }
  for emoji in ["🎂", "👩🏽\u{200d}🏫", "❤", "©\u{fe0f}", "‼", "1\u{fe0f}\u{20e3}", "🇬🇧"] {
    expect font.reach(emoji) == Reach { height: 950, depth: 250 }
  }
}
