// Tests what turning Headlines up, or a story's Loudness, does to the sizes of headlines.
import random
import ../sample
import ../testing/checks { check }
import ../testing/checks/sizes { capital_height }
import ../testing/papers { all_settings, numbered, odd_text, tables }
import ./edition { Edition, compose }
import ./paper { Dials, Era, Loudness, Paper, Story }
import ./printing { PrintedLine }

fn sizes(paper: Paper) -> List<Int> { compose(paper).articles.map(it => it.headline_size()) }

fn first_line(edition: Edition, rank: Size) -> PrintedLine {
  edition.articles[rank].pieces[0].lines[0]
}

test "no headline of the sample shrinks as the dial goes up, in any period and columns" {
  set_time_limit(120s)
  var paper = Paper {
    ..sample.retirement(),
    dials: Dials { era: each(Era.all), columns: each(2..=6), loudness: 1 },
  }

  var before = sizes(paper)
  for stop in 2..=11 {
    paper.dials.loudness = stop
    after = sizes(paper)
    for rank, size in after { expect size >= before[rank] }
    before = after
  }
}

test "the cake's headline only shrinks as its Loudness goes up to keep under the one above" {
  var paper = Paper { ..sample.retirement(), dials: Dials { era: :modern } }, before = 0
  for number in 1..=11 {
    paper.stories[2].loudness = number
    edition = compose(paper)
    var cake = first_line(edition, 2)
    size = replace(edit cake.look.size, before)
    expect size >= before or capital_height(cake) > capital_height(first_line(edition, 1))
    before = size
  }
}

test "a little news with a long, quiet headline has none that's smaller than its text" {
  var paper = Paper {
    stories: sample.retirement().stories[4..],
    dials: Dials { era: :modern, columns: 2, loudness: 1 },
  }

  paper.stories[1].headline = "Congratulations to Our Newest Grandparents"
  edition = check(paper)
  expect edition.frame.text_size == 52
  for article in edition.articles {
    expect article.headline_size() >= 52
    expect article.pieces[0].lines.all(line => line.words.last()?.gap != 0)
  }
}

// A little news or a lot, with headlines that are plain or odd. Some stories may have a number.
fn drawn_paper(edit rng: random.Rng, dials: Dials) -> Paper {
  var paper = Paper { dials, greetings: tables(rng.below(3)) }
  has_numbers = rng.below(2) == 0
  for id in 0..=rng.below(7) {
    paper.stories.push(Story {
      id,
      headline: if rng.below(8) == 0 {
        "A{odd_text(edit rng, 139)}"
      } else {
        numbered("Ha", 1 + rng.below(12))
      },
      body: numbered("w", rng.below(120)),
      loudness: if has_numbers { Loudness.of(rng.below(22)) } else { none },
    })
  }

  paper
}

// The headline is no smaller than it was, or else its old size would break the rule about rank.
fn check_not_shrunk(before: Edition, after: Edition, rank: Size) {
  var line = first_line(after, rank)
  size = replace(edit line.look.size, first_line(before, rank).look.size)
  if size >= line.look.size { return }

  expect rank > 0
  above = first_line(after, rank - 1)
  expect line.look.size > above.look.size or capital_height(line) > capital_height(above)
}

test "turning the dial up shrinks no headline of any paper, but for its rank" (
  seed: u32,
  dials: Dials,
) {
  set_time_limit(300s)
  var rng = random.new(seed)
  var paper = drawn_paper(edit rng, Dials { ..dials, loudness: 1 + rng.below(10) })
  before = compose(paper)
  paper.dials.loudness += 1
  after = compose(paper)
  for rank, article in after.articles {
    check_not_shrunk(before, after, rank)
    if paper.stories.all(story => story.loudness is none) {
      expect article.headline_size() >= before.articles[rank].headline_size()
    }
  }
}

test "a higher Loudness doesn't shrink its story's headline, but for its rank" (
  seed: u32,
  dials: Dials,
) {
  set_time_limit(300s)
  var rng = random.new(seed)
  var paper = drawn_paper(edit rng, dials)
  (rank, number) = (rng.below(paper.stories.size), 1 + rng.below(10))
  paper.stories[rank].loudness = number
  before = compose(paper)
  paper.stories[rank].loudness = number + 1
  after = compose(paper)
  check_not_shrunk(before, after, rank)
  expect sizes(paper)[..rank] == before.articles[..rank].map(it => it.headline_size())
}

test "the text only gives way to a headline that has shrunk to keep a word whole" {
  var paper = Paper {
    stories: sample.retirement().stories[4..],
    dials: Dials { era: each(Era.all), columns: 2, loudness: 1 },
  }

  // A face with taller capitals is held down by the quiet one above it.
  paper.stories[2].loudness = 11
  paper.stories[1].headline = "Wordy ".repeat(23)
  expect check(paper).frame.text_size == 52

  paper.stories[1].headline = "\u{fb04}".repeat(35)
  expect check(paper).frame.text_size < 52
}

test "the sample's headlines fill their blocks about as well as they did, and 11 is as loud" {
  set_time_limit(120s)
  var fullness = 0, leads = 0, others = 0
  for dials in all_settings() {
    for rank, article in compose(Paper { ..sample.retirement(), dials }).articles {
      piece = article.pieces[0]
      widths = piece.lines.filter(line => line.look.role == :headline).map(line => line.width)
      fullness += 100 * (widths.max() else 0) / piece.area.width
      if dials.loudness < 11 { continue }
      if rank == 0 { leads += article.headline_size() } else { others += article.headline_size() }
    }
  }

  // Before sizes were kept in order, the averages were 86%, 295 and 89.
  expect fullness / (275 * 8) >= 84
  expect leads / 25 >= 295 and others / (25 * 7) >= 89
}
