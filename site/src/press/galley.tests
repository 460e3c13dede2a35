import ./faces { em }
import ./head { need_of }
import ./headlines { Gauge, headline_target, headline_types }
import ./manuscript { manuscripts }
import ./paper { Dials, Story }
import ./words { spell, width_of }

const five_columns = Frame { columns: 5, text_size: 30 }

fn galleys(stories: [Story], dials: Dials) -> List<Galley> {
  types = headline_types(stories, dials, Gauge { quiet: 30, usual: 30 })
  set_all(manuscripts(stories, types, dials, five_columns), five_columns)
}

test "the byline comes first, and each paragraph after the first is indented" {
  story = Story { id: 1, byline: "By Jo", body: "One.\n\n\nTwo." }
  lines = galleys([story], Dials {})[0].lines
  expect lines.map(line => (spell(line.words), line.indent))
    == [("By Jo ", 0), ("One. ", 0), ("Two. ", 30)]
}

test "a banner fills the page, and is refused a narrow block" {
  story = Story { id: 1, headline: "Margaret Retires at Long Last" }
  heads = need_of(galleys([story], Dials { loudness: 6 })[0], five_columns).heads
  expect heads[1] is none
  expect heads[5] is some(head) and head.awkwardness == 0
}

test "a lead that's too wordy to be large holds the next headline down" {
  lead = Story { id: 1, headline: "Wordy ".repeat(23) }
  [first, second] = galleys([lead, Story { id: 2, headline: "Cat" }], Dials { loudness: 11 }) else {
    panic("a story was lost")
  }

  expect first.headline().size < 150 and second.headline().size == first.headline().size
}

test "a word of over 14 ems only shrinks headlines if the page is too narrow for it" {
  long = Story { id: 2, headline: "SUPERCALIFRAGILISTICEXPIALIDOCIOUS!" }
  stories = [Story { id: 1, headline: "Wow" }, long, Story { id: 3, headline: "Cat" }]
  [_, quiet, _] = galleys(stories, Dials { loudness: 1 }) else panic("a story was lost")
  expect quiet.headline().size >= headline_target(Dials { loudness: 1 }, 1, 30)

  [_, loud, next] = galleys(stories, Dials { loudness: 11 }) else panic("a story was lost")
  expect loud.headline().size == five_columns.width_of(5) * em / width_of(loud.story.headline)
  expect next.headline().size == loud.headline().size
}
