// Tests whole editions, by putting papers through `check`.
import random
import ../sample
import ../testing/checks { check, check_words }
import ../testing/checks/headlines { capital_height, headline_lines }
import ../testing/checks/ink { check_ink, overlap, pieces_on }
import ../testing/checks/nearness { check_nearness }
import ../testing/checks/reader { check_reading }
import ../testing/papers {
  Length, ShortLength, Sketch, UsualShape, all_settings, crowded_paper, numbered, odd_text,
  paper_of, sample_with, with_any_pins,
}
import ./editing
import ./frame { page_width }
import ./paper { Era, Heading, Loudness, Picture, Shape }
import ./printing { Role }
import ./words { spell }

test "any paper keeps its words, each in its own space" (
  sketches: List<Sketch>,
  dials: Dials,
  shuffle: u32,
) {
  set_time_limit(120s)
  _ = check(paper_of(sketches, dials, shuffle))
}

test "a reader can follow every story through a crowded paper" (seed: u32, dials: Dials) {
  set_time_limit(300s)
  _ = check(crowded_paper(seed, dials))
}

test "a reader can follow more broken stories than there are letters" {
  set_time_limit(120s)
  stories = List.filled_by(60, id => Story { id, body: numbered("w{id}", 600) })
  edition = compose(Paper { stories, dials: Dials { columns: 2 } })
  check_reading(Paper { stories }, edition)
  expect edition.articles.count(article => article.pieces.size > 1) > 26
}

type Sentences = Int where 0 <= it <= 90

test "photos with a few sentences each leave no holes, and hold their places when pinned" (
  photos: List<(ShortLength, Sentences, UsualShape)>,
  dials: Dials,
  most_pins: u8,
) {
  set_time_limit(120s)
  sketches =
    photos.map(((headline, body, shape)) => Sketch { headline, subheading: 0, body, shape })
  var paper = paper_of(sketches, dials, 0)
  shown = check(paper)
  paper.pins = paper.stories.reversed().filter_map(story => shown.pin_for(story.id))
  paper.pins.truncate(min(most_pins % 9, paper.pins.size))
  take_step(edit paper, :reshuffle, shown)
  edition = check(paper)
  for pin in paper.pins { expect edition.pin_for(pin.id)?.rect == pin.rect }
}

test "the widest and longest heads still fit a page" {
  set_time_limit(120s)
  heading: Heading =
    each("W".repeat(140), "W ".repeat(70), "家".repeat(140), "\u{fb04}".repeat(140))
  picture = Picture { source: :photo(""), shape: 135, caption: heading }
  story = Story {
    id: 1,
    headline: heading,
    subheading: heading,
    byline: heading,
    body: heading,
    picture,
  }

  dials = Dials { columns: each(2, 6), loudness: each(1, 11), era: each(:victorian, :modern) }
  _ = check(Paper { stories: [story, Story { ..story, id: 2 }], dials })
}

test "a lead whose head is nearly a page tall still begins on the front" {
  subheading: Heading = each(
    "Beloved teacher rings the final bell after 41 years; town wonders who will correct its grammar and who will feed the hamster on Mondays now",
    "WWWWWWWWWWWWW ".repeat(10),
  )

  picture = Picture {
    source: :photo(""),
    shape: 135,
    caption: "家家家家家家家家家家家 ".repeat(11),
  }

  story = Story { id: 1, headline: "Margaret Retires at Last", subheading, picture }
  _ = check(Paper { stories: [story], dials: Dials { columns: 3, era: :modern, loudness: 11 } })
}

type WordLength = Int where 1 <= it <= 16

// The widest letters there are, in words of this length, for as long as a heading may be.
fn longest(word_length: WordLength) -> Heading {
  "{"家".repeat(word_length)} ".repeat(140 / (word_length + 1))
}

test "a short, loud headline over any long subheading and caption fits the front page" (
  headline: ShortLength,
  word_lengths: (WordLength, WordLength),
  shape: UsualShape?,
  body: Length,
  dials: Dials,
) {
  set_time_limit(120s)
  story = Story {
    id: 1,
    headline: each("Wow ", "Ẳ🎂 ").repeat(headline),
    subheading: longest(word_lengths.0),
    body: numbered("w", body),
    picture: shape.map(it => Picture {
      source: :photo(""),
      shape: it,
      caption: longest(word_lengths.1),
    }),
  }

  _ = check(Paper { stories: [story], dials: Dials { ..dials, loudness: max(dials.loudness, 10) } })
}

test "news that's too long for two pages goes on to a third" {
  // Three of these words go on a line, and a page has about 400 lines.
  edition =
    check(Paper { stories: [Story { id: 1, headline: "Memoirs", body: numbered("w", 3000) }] })
  expect edition.pages.size == 3
}

test "a headline that needs many lines takes a spare column sooner than leave it to fillers" {
  lead = Sketch { headline: 6, subheading: 0, body: 0, shape: 73 }
  wordy = Sketch { ..lead, headline: 12, shape: 41 }
  edition = check(paper_of([lead, wordy], Dials { columns: 6, era: :tabloid, loudness: 10 }, 0))
  piece = edition.articles[1].pieces[0]
  expect edition.pages.size == 1
  expect piece.lines.count(line => line.look.role == :headline) > 6
}

test "a blank story is left out, and a little news is set larger than a lot" {
  short = check(Paper { stories: [Story { id: 1, body: " " }, Story { id: 2, body: "Hello" }] })
  long = check(Paper { stories: [Story { id: 1, body: numbered("w", 2000) }] })
  expect short.articles.map(article => article.story.id) == [2]
  expect (short.frame.text_size, long.frame.text_size) == (32, 28)
}

fn blocks(edition: Edition) -> List<List<Block>> { edition.pages.map(page => page.blocks) }

test "pins move nothing, and then hold through every shuffle" (
  sketches: List<Sketch>,
  dials: Dials,
  ids: (u8, u8),
) {
  set_time_limit(120s)
  var paper = paper_of(sketches, dials, 0)
  for id in [ids.0 % 4, ids.1 % 4] {
    pin = compose(paper).pin_for(id) else continue
    before = blocks(compose(paper))
    editing.apply(edit paper, it => editing.put_in(edit it, pin))
    expect blocks(compose(paper)) == before

    take_step(edit paper, :reshuffle, compose(paper))
    edition = check(paper)
    for kept in paper.pins { expect edition.pin_for(kept.id)?.rect == kept.rect }
  }
}

test "the rules hold when a dial is turned under pins" (
  sketches: List<Sketch>,
  dials: Dials,
  turned: Dials,
) {
  set_time_limit(120s)
  var paper = paper_of(sketches, dials, 0)
  edition = compose(paper)
  paper.pins = paper.stories.filter_map(story => edition.pin_for(story.id))
  editing.apply(edit paper, it => it.dials = turned)
  _ = check(paper)
}

type Id = Int where 1 <= it <= 8

type Step =
  | toggle_pin(Id)
  | reshuffle
  | turn(Dials)
  | set_loudness(Id, Loudness?)
  | make_lead(Id)
  | rewrite(Id, Length, UsualShape?)
  | erase(Id)

type Steps = List<Step> where it.size <= 8

fn take_step(edit paper: Paper, step: Step, shown: Edition) {
  editing.apply(edit paper, it => match step {
    :toggle_pin(id) => if editing.is_pinned(it, id) {
      editing.take_out(edit it, id)
    } else if shown.pin_for(id) is some(pin) {
      editing.put_in(edit it, pin)
    }
    :reshuffle => editing.reshuffle(edit it, shown, it.shuffle + 1)
    :turn(dials) => it.dials = dials
    :set_loudness(id, loudness) => editing.revise(edit it, id, story => story.loudness = loudness)
    :make_lead(id) => editing.move_to(edit it, id, 0)
    :rewrite(id, length, size) => editing.revise(edit it, id, story => {
      story.body = numbered("w", length)
      story.picture = size.map(shape => Picture { source: :photo(""), shape })
    })
    :erase(id) => editing.revise(edit it, id, story => story = Story { id })
  })
}

// "No room for its pin" is only said of a story that wants room. Any other that's pinned stays put.
fn check_warnings(paper: Paper, shown: Edition) {
  var shuffled = paper
  take_step(edit shuffled, :reshuffle, shown)
  after = compose(shuffled)
  for story in paper.stories {
    is_pinned = editing.is_pinned(paper, story.id)
    if editing.has_slipped(paper, shown, story.id) {
      expect is_pinned and not story.is_blank()
    } else if is_pinned and not story.is_blank() {
      expect shown.pin_for(story.id) is some(pin) and after.pin_for(story.id)?.rect == pin.rect
    }
  }
}

test "the rules hold whatever is done to a paper that has pins" (
  pinned: (Id, Id, Id),
  dials: Dials,
  steps: Steps,
) {
  set_time_limit(300s)
  var paper = sample.retirement(), shown = compose(paper)
  start: List<Step> = [:toggle_pin(pinned.0), :toggle_pin(pinned.1), :toggle_pin(pinned.2)]
  for step in start + [:turn(dials), :toggle_pin(pinned.0), :reshuffle] + steps {
    holding = paper.pins
      .filter(pin => shown.held.has(pin.id) or not paper.pins_in_force.has(pin))
      .map(pin => pin.id)

    take_step(edit paper, step, shown)
    before = replace(edit shown, check(paper))
    check_warnings(paper, shown)
    if step is :toggle_pin(_) { expect blocks(shown) == blocks(before) }
    if step is not :reshuffle { continue }
    for id in holding { expect shown.pin_for(id)?.rect == before.pin_for(id)?.rect }
  }
}

test "any two of the sample's pins take the nearest places, when a dial is turned" {
  set_time_limit(300s)
  (older, newer) = (each(1..=8), each(1..=8))
  var paper = sample.retirement()
  shown = compose(paper)
  paper.pins_in_force = [older, newer].filter_map(id => shown.pin_for(id))
  for dials in [
    Dials { loudness: 5 },
    Dials { loudness: 8 },
    Dials { columns: 2 + (older + newer) % 5 },
  ] {
    paper.dials = dials
    check_nearness(paper, compose(paper))
  }
}

test "a reader can follow a lead that pins have broken into three parts on one page" {
  var paper = sample.retirement()
  dials = Dials { columns: 5, era: :modern, loudness: 6 }
  for step in [Step.toggle_pin(3), :toggle_pin(4), :toggle_pin(7), :turn(dials)] {
    take_step(edit paper, step, compose(paper))
  }

  expect check(paper).articles[0].pieces.map(piece => piece.block.page) == [1, 1, 1]
}

test "a lead that pins have broken up goes on lower or to the right, and the pins go back" {
  var paper = sample.retirement()
  pinned = compose(paper)
  for id in reverse 1..=8 { take_step(edit paper, :toggle_pin(id), pinned) }
  for loudness in [9, 10] {
    take_step(edit paper, :turn(Dials { loudness }), compose(paper))
    places = check(paper).articles[0].pieces.map(it => (it.block.page, it.area.y, it.area.x))
    expect places.size > 1 and places == places.sorted()
  }

  take_step(edit paper, :turn(Dials {}), compose(paper))
  edition = check(paper)
  for id in 1..=8 { expect edition.pin_for(id) == pinned.pin_for(id) }
}

// The sample, with the lead cut to its first paragraph.
fn brief_sample(dials: Dials) -> Paper {
  var paper = Paper { ..sample.retirement(), dials }
  paper.stories[0].body = Text(paper.stories[0].body.lines()[0])
  paper
}

test "a short lead leaves no bare column beside its picture, at any setting" {
  set_time_limit(120s)
  edition = check(brief_sample(Dials { columns: each(2..=6), loudness: each(1..=11) }))
  expect edition.articles[0].pieces[0].picture is not none
}

test "a lead that has a picture and no text leaves no bare column, even if it's pinned" {
  set_time_limit(120s)
  var paper = sample.retirement()
  if each(false, true) { take_step(edit paper, :toggle_pin(1), compose(paper)) }
  editing.apply(edit paper, it => {
    (it.stories[0].body, it.stories[0].byline) = ("", "")
    it.dials = Dials { columns: 2, loudness: each(6, 11) }
  })

  edition = check(paper)
  expect edition.articles[0].pieces[0].picture is not none
}

test "two thirds of an upright photo shows with a short lead, at any setting" {
  set_time_limit(120s)
  var paper = brief_sample(Dials { columns: each(2..=6), loudness: each(1..=11) })
  paper.stories[0].picture = Picture {
    source: :photo(""),
    shape: 133,
    caption: paper.stories[0].caption(),
  }

  expect check(paper).articles[0].pieces[0].picture is not none
}

test "a photo of any shape shows, and leaves no hole" (shape: Shape, words: Length, dials: Dials) {
  set_time_limit(120s)
  picture = Picture { source: :photo(""), shape }
  story = Story { id: 1, headline: "Reunion", body: numbered("w", words), picture }
  _ = check(Paper { stories: [story, Story { ..story, id: 2 }], dials })
}

test "a story in the corner that the lead gave up is clear of the lead's text" {
  set_time_limit(120s)

  // At (4, 6) only the long story fits the corner, and that begins lower down.
  (columns, loudness) = each((2, 6), (3, 9), (4, 6), (4, 7), (4, 9))
  var paper = brief_sample(Dials { columns, loudness })
  editing.add(edit paper, Story { id: 0, body: numbered("w", 600) })
  editing.add(edit paper, Story { id: 0, headline: "Hi", body: "Hello" })
  pieces = pieces_on(check(paper), 1)
  is_used = pieces[1..].any(other => overlap(other.area, pieces[0].area))
  expect is_used == ((columns, loudness) != (4, 6))
}

fn lines_as(role: Role, story: Story) -> List<Text> {
  lines = check(Paper { stories: [story] }).articles[0].pieces[0].lines
  lines.filter(line => line.look.role == role).map(line => Text(spell(line.words).trim()))
}

test "a long word in a headline is broken at a hyphen" {
  story = Story { id: 1, headline: "Great-Great-Grandmother Turns 100" }
  expect lines_as(:headline, story).any(line => line.contains("Grandmother"))
}

test "a surname that fits a line isn't cut in two" {
  story = Story { id: 1, byline: "By Tom Montgomery-Smith" }
  expect lines_as(:byline, story).any(line => line.contains("Smith"))
}

test "a caption of words that are each wider than a column keeps them whole" {
  picture = Picture { source: :photo(""), shape: 98, caption: longest(13) }
  story = Story {
    id: 1,
    headline: "Wow ".repeat(10),
    subheading: longest(1),
    body: numbered("w", 19),
    picture,
  }

  paper = Paper { stories: [story], dials: Dials { columns: 4, era: :modern, loudness: 10 } }
  expect check(paper).articles[0].pieces[0].lines.all(line => line.words.last()?.gap != 0)
}

test "text that ends under a ragged caption doesn't leave the last column bare" {
  story = Story {
    id: 1,
    headline: "Ẳ🎂 ".repeat(13),
    subheading: longest(4),
    body: numbered("w", 163),
    picture: Picture { source: :photo(""), shape: 75, caption: longest(4) },
  }

  _ = check(Paper { stories: [story], dials: Dials { columns: 5, era: :modern, loudness: 10 } })
}

table Joint | text: Str {
  space     | " "
  hyphen    | "-"
  dash      | "—"
  slash     | "/"
}

type Letters = Int where 1 <= it <= 33
type LongWords = List<(Letters, Joint)> where it.size <= 4

test "long words are only cut where they have to be, in any part of a story" (
  words: LongWords,
  dials: Dials,
) {
  set_time_limit(120s)
  letters = "Wolfeschlegelsteinhausenbergerdorff"
  text: Heading = words.map(((count, joint)) => "{letters.first_bytes(count)}{joint.text}").join("")
  picture = Picture { source: :photo(""), caption: text }
  story = Story { id: 1, headline: text, subheading: text, byline: text, body: text, picture }
  _ = check(Paper { stories: [story, Story { ..story, id: 2, picture: none }], dials })
}

test "the sample's fourth headline doesn't have taller letters than its third" {
  dials = Dials { era: each(:victorian, :postwar), loudness: 3 }
  articles = compose(Paper { ..sample.retirement(), dials }).articles
  heights = articles.map(article => capital_height(article.pieces[0].lines[0]))
  expect heights[3] <= heights[2]
}

test "a layout is found for the oddest text, and keeps it apart" (seed: u32, dials: Dials) {
  set_time_limit(120s)
  var rng = random.new(seed), paper = Paper { dials }
  for id in 0..=rng.below(4) {
    shape = [2, 10, 66, 135, 400, 5000][rng.below(6)]
    picture = Picture { source: :photo(""), shape, caption: odd_text(edit rng, 140) }
    paper.stories.push(Story {
      id,
      headline: odd_text(edit rng, 140),
      subheading: odd_text(edit rng, 140),
      byline: odd_text(edit rng, 140),
      body: odd_text(edit rng, 600),
      picture: if rng.below(2) == 0 { picture } else { none },
    })
  }

  edition = compose(paper)
  expect edition.articles[0].pieces[0].block.page == 1
  check_words(paper, edition)
  check_ink(edition)
}

test "the rules hold under any pins" (seed: u32, dials: Dials) {
  set_time_limit(120s)
  _ = check(with_any_pins(seed, dials))
}

test "a story that a file pins twice passes over no space" {
  _ = check(with_any_pins(5400, Dials { era: :tabloid, loudness: 1 }))
}

test "a reader can follow a story whose last two lines are under a notice six columns wide" {
  // The pin has two rows for the head and ten for text, which hold 59 lines and a notice.
  var paper = Paper {
    stories: [Story { id: 1, body: "a\n".repeat(61) }],
    dials: Dials { columns: 6 },
  }

  (rect, grid) = (Rect { column: 0, span: 6, top: 0, height: 12 }, compose(paper).frame.grid())
  paper.pins_in_force = [Pin { id: 1, rect, grid, is_whole: false }]
  pieces = check(paper).articles[0].pieces
  expect pieces.last().map(piece => (piece.block.rect.span, piece.block.items)) == (6, 2)
}

test "the sample's lead has clear paper between its lines, in every period and at any loudness" {
  set_time_limit(120s)
  headline: Heading = each(
    "John and June Mark Fifty Happy Years",
    "Grandma Renée Weds Émile Müller",
    "Happy 🎂 Birthday 🎉 Grandma 🎈 Jo",
  )

  _ = check(sample_with(0, headline, Dials { era: each(Era.all), loudness: each(1..=11) }))
}

// Words of plain letters, among which are a few kinds of accented letter, punctuation or emoji.
fn spiky_text(edit rng: random.Rng, rare: [Str]) -> Text {
  var kinds: List<Text> = ["a", "H", "g", "J", " ", " "]
  for _ in 0..rng.below(4) {
    code = if rng.below(2) == 0 { 0x21 + rng.below(0x5e) } else { 0xa1 + rng.below(0xdf) }
    kinds.push(if rng.below(3) == 0 { rare[rng.below(rare.size)] } else { "{Char(code)}" })
  }

  List.filled_by(rng.below(60), _ => copy kinds[rng.below(kinds.size)]).join("")
}

test "no headline touches another line, whatever letters it has" (seed: u32, dials: Dials) {
  set_time_limit(120s)
  var rng = random.new(seed), paper = Paper { ..sample.retirement(), dials }
  for edit story in paper.stories {
    story.headline =
      spiky_text(edit rng, ["🎂", "👍🏽", "ș", "ệ", "ẳ", "„", "q\u{301}", "Д", "й", "ΐ", "ξ", "Ҷ"])
    story.subheading = if rng.below(2) == 0 { spiky_text(edit rng, ["🎂", "ș"]) } else { "" }
  }

  _ = check(paper)
}

test "a lead's headline that's one long word is on one line, at every setting" {
  set_time_limit(120s)
  for word in ["#MargaretRetiresAtLast2027", "Supercalifragilisticexpialidocious!"] {
    for dials in all_settings() {
      lines = headline_lines(check(sample_with(0, word, dials)), 0)
      expect lines.map(line => spell(line.words)) == ["{word} "]
    }
  }
}

test "a long word in the second headline is whole, at every setting" {
  set_time_limit(120s)
  for dials in all_settings() {
    lines = headline_lines(check(sample_with(1, "Geburtstagsüberraschung für Oma", dials)), 1)
    expect spell(lines[0].words).starts_with("Geburtstagsüberraschung ")
  }
}

test "a headline shrinks to keep a word whole, whatever its letters and its rank" (
  seed: u32,
  dials: Dials,
) {
  set_time_limit(120s)
  var rng = random.new(seed)
  letters = ["W", "i", "o", "ß", "\u{fb04}", "e\u{301}", "家", "👍🏽"]
  (usual, other) = (letters[rng.below(letters.size)], letters[rng.below(letters.size)])
  word =
    List.filled_by(35 - rng.below(3) * rng.below(10), i => if i % 4 == 0 { other } else { usual })
  (rank, more) = (rng.below(8), " for Oma".repeat(rng.below(4)))
  edition = check(sample_with(rank, "{word.join("")}{more}", dials))

  // It isn't just squeezed into the size that it would have had.
  line = headline_lines(edition, rank)[0]
  expect line.look.font.width(word.join("")) * line.look.size / 1000 <= page_width
}
