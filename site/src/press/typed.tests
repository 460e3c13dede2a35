import unicode

table Token | text: Str {
  letter    | "a"
  accent    | "\u{301}"
  wide      | "家"
  space     | " "
  tab       | "\t"
  line_feed | "\n"
  back      | "\r"
  no_break  | "\u{a0}"
  mark      | "\u{feff}"
  joiner    | "\u{200d}"
}

expect split(" Twins!\u{a0}\r\nBoth  well. ") == ["Twins!", "Both", "well."]

test "text is split and trimmed as by the standard library" (tokens: List<Token>, ending: Text) {
  text = tokens.map(token => token.text).join("") + ending
  expect split(text) == unicode.words(text).map(word => Text(word))
  expect trim(text) == unicode.trim(text)
  expect has_words(text) == (unicode.words(text).size > 0)
}
