// Makes the papers that tests lay out or open: their words, their stories and their greetings.
import random
import ../press/grid { Grid, Rect }
import ../press/inventions
import ../press/paper {
  Choices, Dials, Emblem, Era, Greeting, Heading, Loudness, Message, Paper, Picture, Pin, Snapshot,
  Story,
}
import ../sample

// Every word is different, so that one out of place can't pass for another.
pub fn numbered(prefix: Str, count: Int) -> Text {
  words = List.filled_by(
    count,
    i => "{prefix}{"mil".first_bytes(i % 4)}{i}{if i % 41 == 40 { "\n" } else { "" }}",
  )
  words.join(" ")
}

// Words of any length, made of letters that are very wide, very narrow or not drawn at all.
pub fn odd_text(edit rng: random.Rng, most: Int) -> Text {
  letters = ["W", "i", "家", "\u{fb03}", "ß", "e\u{301}", "—", "👩\u{200d}👧", "\u{200b}", "\u{ad}"]
  (usual, other) = (letters[rng.below(letters.size)], letters[rng.below(letters.size)])
  word_length = 1 + rng.below(if rng.below(2) == 0 { 16 } else { 140 })
  length = if rng.below(2) == 0 { most } else { rng.below(most) }
  var text = ""
  loop {
    letter = if rng.below(4) == 0 { other } else { usual }
    next = if rng.below(word_length + 1) == 0 { " " } else { letter }
    if text.char_count() + next.char_count() > length { return text }
    text.add(next)
  }
}

pub type WordLength = Int where 1 <= it <= 16

// The widest letters there are, in words of this length, for as long as a heading may be.
pub fn longest(word_length: WordLength) -> Heading {
  "{"家".repeat(word_length)} ".repeat(140 / (word_length + 1))
}

pub type Length = Int where 0 <= it <= 260
pub type ShortLength = Int where 0 <= it <= 14
pub type UsualShape = Int where 40 <= it <= 135

pub data Sketch { headline: ShortLength, subheading: ShortLength, body: Length, shape: UsualShape? }

pub fn paper_of(sketches: [Sketch], dials: Dials, shuffle: u32) -> Paper {
  stories = List.filled_by(min(sketches.size, 9), id => Story {
    id,
    headline: numbered("H{id}", sketches[id].headline),
    subheading: numbered("s{id}", sketches[id].subheading),
    byline: numbered("by{id}", sketches[id].body % 3),
    body: numbered("w{id}", sketches[id].body),
    picture: sketches[id].shape.map(shape => Picture {
      source: :photo(""),
      shape,
      caption: numbered("c{id}", shape % 12),
    }),
  })

  Paper { stories, dials, shuffle }
}

// Generated sketches are mostly small. These are long and short stories that run to several pages.
pub fn crowded_paper(seed: u32, dials: Dials) -> Paper {
  var rng = random.new(seed), sketches = List<Sketch>()
  for _ in 0..9 {
    sketches.push(Sketch {
      headline: rng.below(15),
      subheading: if rng.below(3) == 0 { rng.below(15) } else { 0 },
      body: if rng.below(2) == 0 { rng.below(30) } else { 200 + rng.below(61) },
      shape: if rng.below(2) == 0 { 40 + rng.below(96) } else { none },
    })
  }

  var paper = paper_of(sketches, dials, seed)
  paper.stories[rng.below(3)].body = numbered("long", 900)
  paper
}

pub fn sample_with(rank: Size, headline: Heading, dials: Dials) -> Paper {
  var paper = Paper { ..sample.retirement(), dials }
  paper.stories[rank].headline = headline
  paper
}

// Each of `numbers` is a story's id and its loudness.
pub fn sample_at(dial: Loudness, numbers: [(Int, Int)]) -> Paper {
  var paper = Paper { ..sample.retirement(), dials: Dials { loudness: dial } }
  for (id, number) in numbers { paper.stories[id - 1].loudness = number }
  paper
}

pub fn short_paper() -> Paper {
  Paper { ..sample.retirement(), stories: sample.retirement().stories[3..] }
}

// A file may have any pins: on other grids, for stories that have gone, or several for one story.
pub fn with_any_pins(seed: u32, dials: Dials) -> Paper {
  var rng = random.new(seed), paper = Paper { ..sample.retirement(), dials }
  for _ in 0..rng.below(10) {
    grid = Grid { columns: 1 + rng.below(9), rows: 1 + rng.below(200) }
    (column, top) = (rng.below(grid.columns), rng.below(grid.rows))
    (id, is_whole) = (rng.below(9), rng.below(2) == 0)
    (span, height) = (1 + rng.below(grid.columns - column), 1 + rng.below(grid.rows - top))
    paper.pins_in_force.push(Pin { id, rect: Rect { column, span, top, height }, grid, is_whole })
  }

  paper
}

pub fn all_settings() -> List<Dials> {
  var settings = List<Dials>()
  for era in Era.all {
    for columns in 2..=6 {
      for loudness in 1..=11 { settings.push(Dials { columns, era, loudness }) }
    }
  }

  settings
}

pub fn tables(count: Size) -> List<Greeting> {
  List.filled_by(count, i => Greeting {
    id: i + 1,
    title: "From Table {i + 1}",
    message: "Forty-one years, and never once late. Enjoy the tea!",
    signature: "Love from us all",
  })
}

pub const longest_wish: Message = "We have known you since the days of chalk and slate, and we have never once seen you at a loss for a word, a pencil or a clean handkerchief. May the years ahead bring late mornings, long walks, good books and hot tea, and may nobody ever again ask you to inspect his wobbly tooth."

pub fn widest_greetings(letter: Str) -> List<Greeting> {
  tall = Greeting {
    id: 1,
    title: letter.repeat(40),
    message: letter.repeat(280),
    signature: letter.repeat(40),
    picture: :snapshot(Snapshot { photo: "tall", shape: 300 }),
  }

  [tall, Greeting { id: 2, picture: :snapshot(Snapshot { photo: "wide", shape: 33 }) }]
}

pub fn drawn_greetings(seed: u32, most: Int) -> List<Greeting> {
  var rng = random.new(seed), greetings = List<Greeting>()
  for id in 0..=rng.below(most) {
    is_odd = rng.below(4) == 0
    greetings.push(Greeting {
      id,
      title: if is_odd { odd_text(edit rng, 40) } else { numbered("T{id}", rng.below(5)) },
      message: if is_odd {
        odd_text(edit rng, 280).replace(" ", [" ", "\n"][rng.below(2)])
      } else {
        numbered("m{id}", rng.below(3) * rng.below(18))
      },
      signature: if is_odd { odd_text(edit rng, 40) } else { numbered("s{id}", rng.below(5)) },
      picture: match rng.below(3) {
        0 => none
        1 => :emblem(Emblem.all[rng.below(Emblem.all.size)])
        else => :snapshot(Snapshot { photo: "", shape: [2, 33, 66, 133, 300, 5000][rng.below(6)] })
      },
    })
  }

  greetings
}

pub fn titles_for(era: Era) -> List<Text> {
  var rng = random.new(0)
  inventions.advertisements(era, edit rng).map(it => Text(it.title)) + ["The Weather"]
}

pub fn drawn_choices(seed: u32, era: Era) -> Choices {
  var rng = random.new(seed)
  share = rng.below(11)
  Choices {
    has_weather: rng.below(2) == 0,
    has_advertisements: rng.below(4) > 0,
    has_guest_book: rng.below(2) == 0,
    scale: if rng.below(2) == 0 { :fahrenheit } else { :celsius },
    guest_book_title: odd_text(edit rng, 40),
    struck_out: titles_for(era).filter(_ => rng.below(10) < share),
  }
}
