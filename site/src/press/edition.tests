// Tests that whole editions keep their words. The files of tests that have no module of their own,
// such as pinning.tests, do the same for other subjects.
import random
import ../testing/checks { check, check_words }
import ../testing/checks/ink { check_ink }
import ../testing/checks/reader { check_reading }
import ../testing/papers { Sketch, crowded_paper, numbered, odd_text, paper_of }
import ./paper { Picture }

test "any paper keeps its words, each in its own space" (
  sketches: List<Sketch>,
  dials: Dials,
  shuffle: u32,
) {
  set_time_limit(120s)
  _ = check(paper_of(sketches, dials, shuffle))
}

test "a reader can follow every story through a crowded paper" (seed: u32, dials: Dials) {
  set_time_limit(300s)
  _ = check(crowded_paper(seed, dials))
}

test "a reader can follow more broken stories than there are letters" {
  set_time_limit(120s)
  stories = List.filled_by(60, id => Story { id, body: numbered("w{id}", 600) })
  edition = compose(Paper { stories, dials: Dials { columns: 2 } })
  check_reading(Paper { stories }, edition)
  expect edition.articles.count(article => article.pieces.size > 1) > 26
}

test "news that's too long for two pages goes on to a third" {
  // Three of these words go on a line, and a page has about 400 lines.
  edition =
    check(Paper { stories: [Story { id: 1, headline: "Memoirs", body: numbered("w", 3000) }] })
  expect edition.pages.size == 3
}

test "a blank story is left out, and a little news is set larger than a lot" {
  short = check(Paper { stories: [Story { id: 1, body: " " }, Story { id: 2, body: "Hello" }] })
  long = check(Paper { stories: [Story { id: 1, body: numbered("w", 2000) }] })
  expect short.articles.map(article => article.story.id) == [2]
  expect (short.frame.text_size, long.frame.text_size) == (32, 28)
}

test "a layout is found for the oddest text, and keeps it apart" (seed: u32, dials: Dials) {
  set_time_limit(120s)
  var rng = random.new(seed), paper = Paper { dials }
  for id in 0..=rng.below(4) {
    shape = [2, 10, 66, 135, 400, 5000][rng.below(6)]
    picture = Picture { source: :photo(""), shape, caption: odd_text(edit rng, 140) }
    paper.stories.push(Story {
      id,
      headline: odd_text(edit rng, 140),
      subheading: odd_text(edit rng, 140),
      byline: odd_text(edit rng, 140),
      body: odd_text(edit rng, 600),
      picture: if rng.below(2) == 0 { picture } else { none },
    })
  }

  edition = compose(paper)
  expect edition.articles[0].pieces[0].block.page == 1
  check_words(paper, edition)
  check_ink(edition)
}
