// Tests whole editions whose stories have pictures.
import ../sample
import ../testing/checks { check }
import ../testing/checks/ink { overlap, pieces_on }
import ../testing/papers { Length, longest, numbered }
import ./lists
import ./paper { Dials, Paper, Picture, Shape, Story }

// The sample, with the lead cut to its first paragraph.
fn brief_sample(dials: Dials) -> Paper {
  var paper = Paper { ..sample.retirement(), dials }
  paper.stories[0].body = Text(paper.stories[0].body.lines()[0])
  paper
}

test "a short lead leaves no bare column beside its picture, at any setting" {
  set_time_limit(120s)
  edition = check(brief_sample(Dials { columns: each(2..=6), loudness: each(1..=11) }))
  expect edition.articles[0].pieces[0].picture is not none
}

test "two thirds of an upright photo shows with a short lead, at any setting" {
  set_time_limit(120s)
  var paper = brief_sample(Dials { columns: each(2..=6), loudness: each(1..=11) })
  paper.stories[0].picture = Picture {
    source: :photo(""),
    shape: 133,
    caption: paper.stories[0].caption(),
  }

  expect check(paper).articles[0].pieces[0].picture is not none
}

test "a photo of any shape shows, and leaves no hole" (shape: Shape, words: Length, dials: Dials) {
  set_time_limit(120s)
  picture = Picture { source: :photo(""), shape }
  story = Story { id: 1, headline: "Reunion", body: numbered("w", words), picture }
  _ = check(Paper { stories: [story, Story { ..story, id: 2 }], dials })
}

test "a story in the corner that the lead gave up is clear of the lead's text" {
  set_time_limit(120s)

  // At (4, 6) only the long story fits the corner, and that begins lower down.
  (columns, loudness) = each((2, 6), (3, 9), (4, 6), (4, 7), (4, 9))
  var paper = brief_sample(Dials { columns, loudness })
  lists.add(edit paper.stories, Story { id: 0, body: numbered("w", 600) })
  lists.add(edit paper.stories, Story { id: 0, headline: "Hi", body: "Hello" })
  pieces = pieces_on(check(paper), 1)
  is_used = pieces[1..].any(other => overlap(other.area, pieces[0].area))
  expect is_used == ((columns, loudness) != (4, 6))
}

test "a caption of words that are each wider than a column keeps them whole" {
  picture = Picture { source: :photo(""), shape: 98, caption: longest(13) }
  story = Story {
    id: 1,
    headline: "Wow ".repeat(10),
    subheading: longest(1),
    body: numbered("w", 19),
    picture,
  }

  paper = Paper { stories: [story], dials: Dials { columns: 4, era: :modern, loudness: 10 } }
  expect check(paper).articles[0].pieces[0].lines.all(line => line.words.last()?.gap != 0)
}

test "text that ends under a ragged caption doesn't leave the last column bare" {
  story = Story {
    id: 1,
    headline: "Ẳ🎂 ".repeat(13),
    subheading: longest(4),
    body: numbered("w", 163),
    picture: Picture { source: :photo(""), shape: 75, caption: longest(4) },
  }

  _ = check(Paper { stories: [story], dials: Dials { columns: 5, era: :modern, loudness: 10 } })
}
