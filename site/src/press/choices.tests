// Tests whole editions in which fillers are struck out or switched off.
import ../sample
import ../testing/checks { check }
import ../testing/papers { crowded_paper, drawn_choices, drawn_greetings, short_paper }
import ./edition { compose }
import ./fillers { Filler }
import ./paper { Choices, Dials, Paper }

test "any choices are kept to, and move no story or greeting" (seed: u32, dials: Dials) {
  set_time_limit(300s)
  for news in [Paper {}, short_paper(), sample.retirement(), crowded_paper(seed, dials)] {
    paper = Paper { ..news, dials, shuffle: seed, greetings: drawn_greetings(seed, 8) }
    (usual, chosen) =
      (compose(paper), check(Paper { ..paper, choices: drawn_choices(seed, dials.era) }))
    expect chosen.articles == usual.articles and chosen.greetings == usual.greetings
  }
}

fn front_fillers(paper: Paper, choices: Choices) -> List<Filler> {
  check(Paper { ..paper, choices }).fillers[0]
}

test "striking out one filler changes just that one" {
  usual = front_fillers(sample.retirement(), Choices {})
  at = each(0..7)
  struck =
    front_fillers(sample.retirement(), Choices { struck_out: [usual[at].blurb?.title else ""] })
  expect struck.size == 7 and struck[at].blurb is not none
  for i in 0..7 { expect (struck[i] == usual[i]) == (i != at) }
}

test "a page with more holes than there are advertisements has each once, and then an ornament" {
  fillers = front_fillers(Paper { dials: Dials { columns: 6 } }, Choices { has_guest_book: false })
  expect fillers.count(filler => filler.blurb is not none) == 28
  expect fillers.last()?.slot.kind == :ornament
}

test "with nothing to print, an empty page is one ornament" {
  nothing = Choices { has_weather: false, has_advertisements: false, has_guest_book: false }
  expect front_fillers(Paper {}, nothing).map(filler => filler.slot.kind) == [:ornament]
}
