// Tests what turning Headlines up, or a story's Loudness, does to the sizes of headlines.
import ../sample
import ./edition { Edition, capital_height, check, compose }
import ./paper { Dials, Era, Paper }
import ./printing { PrintedLine }

fn sizes(paper: Paper) -> List<Int> { compose(paper).articles.map(it => it.headline_size) }

fn first_line(edition: Edition, rank: Size) -> PrintedLine {
  edition.articles[rank].pieces[0].lines[0]
}

test "no headline of the sample shrinks as the dial goes up, in any period and columns" {
  set_time_limit(120s)
  var paper = Paper {
    ..sample.retirement(),
    dials: Dials { era: each(Era.all), columns: each(2..=6), loudness: 1 },
  }

  var before = sizes(paper)
  for stop in 2..=11 {
    paper.dials.loudness = stop
    after = sizes(paper)
    for rank, size in after { expect size >= before[rank] }
    before = after
  }
}

test "the cake's headline only shrinks as its Loudness goes up to keep under the one above" {
  var paper = Paper { ..sample.retirement(), dials: Dials { era: :modern } }, before = 0
  for number in 1..=11 {
    paper.stories[2].loudness = number
    edition = compose(paper)
    var cake = first_line(edition, 2)
    size = replace(edit cake.look.size, before)
    expect size >= before or capital_height(cake) > capital_height(first_line(edition, 1))
    before = size
  }
}

test "a little news with a long, quiet headline has none that's smaller than its text" {
  var paper = Paper {
    stories: sample.retirement().stories[4..],
    dials: Dials { era: :modern, columns: 2, loudness: 1 },
  }

  paper.stories[1].headline = "Congratulations to Our Newest Grandparents"
  edition = check(paper)
  expect edition.frame.text_size == 52
  for article in edition.articles {
    expect article.headline_size >= 52
    expect article.pieces[0].lines.all(line => line.words.last()?.gap != 0)
  }
}
