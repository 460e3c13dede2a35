fn parts(text: Str) -> List<(Text, Text, Text)> {
  stories_in(text).map(story => (Text(story.headline), Text(story.byline), story.body))
}

expect parts(" \n\n").is_empty()
expect parts("Just a sentence.") == [("", "", "Just a sentence.")]

test "a short line after a blank one begins a story" {
  expect parts(
    "Twins!\r\nBy Aunt Jo\r\nBoth are well.\r\n\r\nSo is Ann.\r\n\r\nDog Wins\r\n\r\nHe ran."
  ) == [("Twins!", "By Aunt Jo", "Both are well.\nSo is Ann."), ("Dog Wins", "", "He ran.")]
}

test "the wrapped lines of an email are joined, and aren't taken for headlines" {
  expect parts("News\nBy noon it was over.\n\nThen we all went\nto the lake.")
    == [("News", "", "By noon it was over.\nThen we all went to the lake.")]
}

table Token  | text: Str {
  title      | "Big News"
  credit     | "By Jo"
  sentence   | "It rained."
  run_on     | "and so on"
  space      | " "
  line_break | "\n"
  blank_line | "\n\n"
}

test "no word is lost, repeated or moved" (tokens: List<Token>, ending: Text) {
  text = tokens.map(token => token.text).join("") + ending
  found = stories_in(text).map(story => "{story.headline} {story.byline} {story.body}").join(" ")
  expect unicode.words(found) == unicode.words(text)
}

test "a byline in small letters doesn't hide the headline above it" {
  expect parts("Cat Wins\nHe did.\n\nTwins Arrive\nby Aunt Jo\nBoth are well.")
    == [("Cat Wins", "", "He did."), ("Twins Arrive", "by Aunt Jo", "Both are well.")]
}

test "the first line of a wrapped sentence isn't taken for a byline" {
  expect parts("News\nBy noon we had all\ngone home.")
    == [("News", "", "By noon we had all gone home.")]
}
