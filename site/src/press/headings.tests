// Tests whole editions whose headings are long, wide or full of accents.
import random
import ../sample
import ../testing/checks { check }
import ../testing/checks/sizes { capital_height, headline_lines }
import ../testing/papers {
  Length, ShortLength, Sketch, UsualShape, WordLength, all_settings, longest, numbered, paper_of,
  sample_with,
}
import ./edition { compose }
import ./frame { page_width }
import ./paper { Dials, Era, Heading, Paper, Picture, Story }
import ./printing { Role }
import ./words { spell }

test "the widest and longest heads still fit a page" {
  set_time_limit(120s)
  heading: Heading =
    each("W".repeat(140), "W ".repeat(70), "家".repeat(140), "\u{fb04}".repeat(140))
  picture = Picture { source: :photo(""), shape: 135, caption: heading }
  story = Story {
    id: 1,
    headline: heading,
    subheading: heading,
    byline: heading,
    body: heading,
    picture,
  }

  dials = Dials { columns: each(2, 6), loudness: each(1, 11), era: each(:victorian, :modern) }
  _ = check(Paper { stories: [story, Story { ..story, id: 2 }], dials })
}

test "a lead whose head is nearly a page tall still begins on the front" {
  subheading: Heading = each(
    "Beloved teacher rings the final bell after 41 years; town wonders who will correct its grammar and who will feed the hamster on Mondays now",
    "WWWWWWWWWWWWW ".repeat(10),
  )

  picture = Picture {
    source: :photo(""),
    shape: 135,
    caption: "家家家家家家家家家家家 ".repeat(11),
  }

  story = Story { id: 1, headline: "Margaret Retires at Last", subheading, picture }
  _ = check(Paper { stories: [story], dials: Dials { columns: 3, era: :modern, loudness: 11 } })
}

test "a short, loud headline over any long subheading and caption fits the front page" (
  headline: ShortLength,
  word_lengths: (WordLength, WordLength),
  shape: UsualShape?,
  body: Length,
  dials: Dials,
) {
  set_time_limit(120s)
  story = Story {
    id: 1,
    headline: each("Wow ", "Ẳ🎂 ").repeat(headline),
    subheading: longest(word_lengths.0),
    body: numbered("w", body),
    picture: shape.map(it => Picture {
      source: :photo(""),
      shape: it,
      caption: longest(word_lengths.1),
    }),
  }

  _ = check(Paper { stories: [story], dials: Dials { ..dials, loudness: max(dials.loudness, 10) } })
}

test "a headline that needs many lines takes a spare column sooner than leave it to fillers" {
  lead = Sketch { headline: 6, subheading: 0, body: 0, shape: 73 }
  wordy = Sketch { ..lead, headline: 12, shape: 41 }
  edition = check(paper_of([lead, wordy], Dials { columns: 6, era: :tabloid, loudness: 10 }, 0))
  piece = edition.articles[1].pieces[0]
  expect edition.pages.size == 1
  expect piece.lines.count(line => line.look.role == :headline) > 6
}

fn lines_as(role: Role, story: Story) -> List<Text> {
  lines = check(Paper { stories: [story] }).articles[0].pieces[0].lines
  lines.filter(line => line.look.role == role).map(line => Text(spell(line.words).trim()))
}

test "a long word in a headline is broken at a hyphen" {
  story = Story { id: 1, headline: "Great-Great-Grandmother Turns 100" }
  expect lines_as(:headline, story).any(line => line.contains("Grandmother"))
}

test "a surname that fits a line isn't cut in two" {
  story = Story { id: 1, byline: "By Tom Montgomery-Smith" }
  expect lines_as(:byline, story).any(line => line.contains("Smith"))
}

table Joint | text: Str {
  space     | " "
  hyphen    | "-"
  dash      | "—"
  slash     | "/"
}

type Letters = Int where 1 <= it <= 33
type LongWords = List<(Letters, Joint)> where it.size <= 4

test "long words are only cut where they have to be, in any part of a story" (
  words: LongWords,
  dials: Dials,
) {
  set_time_limit(120s)
  letters = "Wolfeschlegelsteinhausenbergerdorff"
  text: Heading = words.map(((count, joint)) => "{letters.first_bytes(count)}{joint.text}").join("")
  picture = Picture { source: :photo(""), caption: text }
  story = Story { id: 1, headline: text, subheading: text, byline: text, body: text, picture }
  _ = check(Paper { stories: [story, Story { ..story, id: 2, picture: none }], dials })
}

test "the sample's fourth headline doesn't have taller letters than its third" {
  dials = Dials { era: each(:victorian, :postwar), loudness: 3 }
  articles = compose(Paper { ..sample.retirement(), dials }).articles
  heights = articles.map(article => capital_height(article.pieces[0].lines[0]))
  expect heights[3] <= heights[2]
}

test "the sample's lead has clear paper between its lines, in every period and at any loudness" {
  set_time_limit(120s)
  headline: Heading = each(
    "John and June Mark Fifty Happy Years",
    "Grandma Renée Weds Émile Müller",
    "Happy 🎂 Birthday 🎉 Grandma 🎈 Jo",
  )

  _ = check(sample_with(0, headline, Dials { era: each(Era.all), loudness: each(1..=11) }))
}

// Words of plain letters, among which are a few kinds of accented letter, punctuation or emoji.
fn spiky_text(edit rng: random.Rng, rare: [Str]) -> Text {
  var kinds: List<Text> = ["a", "H", "g", "J", " ", " "]
  for _ in 0..rng.below(4) {
    code = if rng.below(2) == 0 { 0x21 + rng.below(0x5e) } else { 0xa1 + rng.below(0xdf) }
    kinds.push(if rng.below(3) == 0 { rare[rng.below(rare.size)] } else { "{Char(code)}" })
  }

  List.filled_by(rng.below(60), _ => copy kinds[rng.below(kinds.size)]).join("")
}

test "no headline touches another line, whatever letters it has" (seed: u32, dials: Dials) {
  set_time_limit(120s)
  var rng = random.new(seed), paper = Paper { ..sample.retirement(), dials }
  for edit story in paper.stories {
    story.headline =
      spiky_text(edit rng, ["🎂", "👍🏽", "ș", "ệ", "ẳ", "„", "q\u{301}", "Д", "й", "ΐ", "ξ", "Ҷ"])
    story.subheading = if rng.below(2) == 0 { spiky_text(edit rng, ["🎂", "ș"]) } else { "" }
  }

  _ = check(paper)
}

test "a lead's headline that's one long word is on one line, at every setting" {
  set_time_limit(120s)
  for word in ["#MargaretRetiresAtLast2027", "Supercalifragilisticexpialidocious!"] {
    for dials in all_settings() {
      lines = headline_lines(check(sample_with(0, word, dials)), 0)
      expect lines.map(line => spell(line.words)) == ["{word} "]
    }
  }
}

test "a long word in the second headline is whole, at every setting" {
  set_time_limit(120s)
  for dials in all_settings() {
    lines = headline_lines(check(sample_with(1, "Geburtstagsüberraschung für Oma", dials)), 1)
    expect spell(lines[0].words).starts_with("Geburtstagsüberraschung ")
  }
}

test "a headline shrinks to keep a word whole, whatever its letters and its rank" (
  seed: u32,
  dials: Dials,
) {
  set_time_limit(120s)
  var rng = random.new(seed)
  letters = ["W", "i", "o", "ß", "\u{fb04}", "e\u{301}", "家", "👍🏽"]
  (usual, other) = (letters[rng.below(letters.size)], letters[rng.below(letters.size)])
  word =
    List.filled_by(35 - rng.below(3) * rng.below(10), i => if i % 4 == 0 { other } else { usual })
  (rank, more) = (rng.below(8), " for Oma".repeat(rng.below(4)))
  edition = check(sample_with(rank, "{word.join("")}{more}", dials))

  // It isn't just squeezed into the size that it would have had.
  line = headline_lines(edition, rank)[0]
  expect line.look.font.width(word.join("")) * line.look.size / 1000 <= page_width
}
