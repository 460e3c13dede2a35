fn parts(text: Str) -> List<(Text, Text, Text)> {
  stories_in(text).map(story => (Text(story.headline), Text(story.byline), story.body))
}

expect parts(" \n\n").is_empty()
expect parts("Just a sentence.") == [("", "", "Just a sentence.")]

test "a short line after a blank one begins a story" {
  expect parts(
    "Twins!\r\nBy Aunt Jo\r\nBoth are well.\r\n\r\nSo is Ann.\r\n\r\nDog Wins\r\n\r\nHe ran."
  ) == [("Twins!", "By Aunt Jo", "Both are well.\nSo is Ann."), ("Dog Wins", "", "He ran.")]
}

test "the wrapped lines of an email are joined, and aren't taken for headlines" {
  expect parts("News\nBy noon it was over.\n\nThen we all went\nto the lake.")
    == [("News", "", "By noon it was over.\nThen we all went to the lake.")]
}

table Token  | text: Str {
  title      | "Big News"
  credit     | "By Jo"
  sentence   | "It rained."
  run_on     | "and so on"
  space      | " "
  line_break | "\n"
  blank_line | "\n\n"
}

test "no word is lost, repeated or moved" (tokens: List<Token>, ending: Text) {
  text = tokens.map(token => token.text).join("") + ending
  found = stories_in(text).map(story => "{story.headline} {story.byline} {story.body}").join(" ")
  expect unicode.words(found) == unicode.words(text)
}

test "a byline in small letters doesn't hide the headline above it" {
  expect parts("Cat Wins\nHe did.\n\nTwins Arrive\nby Aunt Jo\nBoth are well.")
    == [("Cat Wins", "", "He did."), ("Twins Arrive", "by Aunt Jo", "Both are well.")]
}

test "the first line of a wrapped sentence isn't taken for a byline" {
  expect parts("News\nBy noon we had all\ngone home.")
    == [("News", "", "By noon we had all gone home.")]
}

table Headline | text: Str {
  short        | "Twins!"
  question     | "Who Ate the Cake?"
  longest      | "Man Who Said He Would Never Retire Is Seen Buying a Hammock"
}

table Byline | text: Str {
  unsigned   | ""
  usual      | "By Aunt Jo"
  small      | "by our own reporter"
  shouted    | "BY THE CAT"
}

// The text is given as it's pasted, and as it should be set.
table Body   | typed: Str                               | text: Str {
  sentence   | "It rained."                             | "It rained."
  paragraphs | "It rained.\n\nIt stopped."              | "It rained.\nIt stopped."
  wrapped    | "We left.\n\nThen we went\nto the lake." | "We left.\nThen we went to the lake."
  by_noon    | "By noon we had all\ngone home."         | "By noon we had all gone home."
  by_train   | "Hi.\n\nWe went\nby train to\nthe lake." | "Hi.\nWe went by train to the lake."
  by_car     | "Hi.\n\nWe went\nby car."                | "Hi.\nWe went by car."
}

table SignOff | text: Str {
  cheer       | "Well done!"
  query       | "Who knew?"
  aside       | "(More next year)"
  curly       | "“Never again”"
  single      | "‘It was fun.’"
  straight    | "\"Hooray!\""
  plain       | "'Bye'"
  french      | "«Bravo»"
  german      | "„Prost“"
}

// A story may have blank lines under its headline, and any sign-offs after its text.
test "stories that are typed as the dialog asks are found as they were meant" (
  stories: List<(Headline, Byline, Body, List<SignOff>, Bool)>,
) {
  typed = stories.map(((headline, byline, body, sign_offs, is_spaced)) => {
    text = [byline.text, body.typed].filter(line => not line.is_empty()).join("\n")
    ending = sign_offs.map(it => "\n\n{it.text}").join("")
    "{headline.text}{if is_spaced { "\n \n\n" } else { "\n" }}{text}{ending}"
  })

  expect parts(typed.join("\n\n")) == stories.map(((headline, byline, body, sign_offs, _)) => {
    (
      Text(headline.text),
      Text(byline.text),
      body.text + sign_offs.map(it => "\n{it.text}").join(""),
    )
  })
}

// A slash is a new line, so two of them leave a blank one.
fn pasted(text: Str) -> List<(Text, Text, Text)> { parts(text.replace("/", "\n")) }

test "a sign-off ends its story, and doesn't take the next one's headline" {
  sign_off = each("We love you, Grandma!", "(See the photo.)", "‘I have enjoyed every day of it.’")
  under = each("/", "//")
  first = "Margaret Retires{under}She left on Friday.//{sign_off}"
  margaret = (Text("Margaret Retires"), Text(""), "She left on Friday.\n{sign_off}")
  expect pasted("{first}//Twins Arrive Early{under}Both are well.")
    == [margaret, ("Twins Arrive Early", "", "Both are well.")]
  expect pasted(first) == [margaret]
}

test "a headline that exclaims still heads its own text or byline" {
  (under, byline) = each(("/", ""), ("//", ""), ("//By Aunt June/", "By Aunt June"))
  expect pasted("Margaret Retires/She left on Friday.//It's a Girl!{under}Both are well.")
    == [("Margaret Retires", "", "She left on Friday."), ("It's a Girl!", byline, "Both are well.")]
}

test "a line is only a sign-off after a story, with a blank line under it, and by its ending" {
  headlines = pasted("Hooray!//Twins Arrive/Both are well.//It's a Girl!/Mother Well//The End")
  expect headlines.map(story => story.0) == ["Hooray!", "It's a Girl!", "The End"]
}

test "an exclamation is taken for a sign-off if its text also looks like a headline" {
  expect pasted("Margaret Retires/She left on Friday.//It's a Girl!//She weighs seven pounds!")
    == [("Margaret Retires", "", "She left on Friday.\nIt's a Girl!\nShe weighs seven pounds!")]
}

test "a sign-off with a plain ending is taken for a headline" {
  expect pasted("Margaret Retires/She left on Friday.//Love from Jo//Twins Arrive/Both are well.")
    == [
      ("Margaret Retires", "", "She left on Friday."),
      ("Love from Jo", "", "Twins Arrive\nBoth are well."),
    ]
}
