// Checks an edition's invented fillers against the paper's choices, by what's printed in them.
import random
import ../sample
import ../testing/papers { crowded_paper, drawn_greetings, odd_text, short_paper }
import ./edition { Edition, check, compose }
import ./fillers { Filler }
import ./inventions
import ./paper { Choices, Dials, Era, Paper }
import ./words { spell }

fn text_of(filler: Filler) -> Text { filler.lines.map(line => spell(line.words)).join("").trim() }

fn titles_for(era: Era) -> List<Text> {
  var rng = random.new(0)
  inventions.advertisements(era, edit rng).map(it => Text(it.title)) + ["The Weather"]
}

fn count_of(title: Str, fillers: [Filler]) -> Int {
  texts = fillers.filter(filler => filler.slot.kind != :guest_book).map(text_of)
  texts.count(text => text == title or [" ", ":"].any(next => text.starts_with("{title}{next}")))
}

pub fn check_fillers(paper: Paper, edition: Edition) {
  choices = paper.choices
  for fillers in edition.fillers {
    has_ornament = fillers.any(filler => filler.slot.kind == :ornament)
    for title in titles_for(paper.dials.era) {
      is_on = if title == "The Weather" { choices.has_weather } else { choices.has_advertisements }
      is_barred = not is_on or choices.struck_out.has(title)
      expect count_of(title, fillers) <= if is_barred { 0 } else { 1 }

      // There's only an ornament where the advertisements have run out.
      if has_ornament and not is_barred and title != "The Weather" {
        expect fillers.any(filler => filler.blurb?.title == title)
      }
    }

    for filler in fillers {
      expect filler.lines.is_empty() == (filler.slot.kind == :ornament)
      expect choices.has_guest_book or filler.slot.kind != :guest_book
    }
  }
}

fn drawn_choices(seed: u32, era: Era) -> Choices {
  var rng = random.new(seed)
  share = rng.below(11)
  Choices {
    has_weather: rng.below(2) == 0,
    has_advertisements: rng.below(4) > 0,
    has_guest_book: rng.below(2) == 0,
    scale: if rng.below(2) == 0 { :fahrenheit } else { :celsius },
    guest_book_title: odd_text(edit rng, 40),
    struck_out: titles_for(era).filter(_ => rng.below(10) < share),
  }
}

test "any choices are kept to, and move no story or greeting" (seed: u32, dials: Dials) {
  set_time_limit(300s)
  for news in [Paper {}, short_paper(), sample.retirement(), crowded_paper(seed, dials)] {
    paper = Paper { ..news, dials, shuffle: seed, greetings: drawn_greetings(seed, 8) }
    (usual, chosen) =
      (compose(paper), check(Paper { ..paper, choices: drawn_choices(seed, dials.era) }))
    expect chosen.articles == usual.articles and chosen.greetings == usual.greetings
  }
}

fn front_fillers(paper: Paper, choices: Choices) -> List<Filler> {
  check(Paper { ..paper, choices }).fillers[0]
}

test "striking out one filler changes just that one" {
  usual = front_fillers(sample.retirement(), Choices {})
  at = each(0..7)
  struck =
    front_fillers(sample.retirement(), Choices { struck_out: [usual[at].blurb?.title else ""] })
  expect struck.size == 7 and struck[at].blurb is not none
  for i in 0..7 { expect (struck[i] == usual[i]) == (i != at) }
}

test "a page with more holes than there are advertisements has each once, and then an ornament" {
  fillers = front_fillers(Paper { dials: Dials { columns: 6 } }, Choices { has_guest_book: false })
  expect fillers.count(filler => filler.blurb is not none) == 28
  expect fillers.last()?.slot.kind == :ornament
}

test "with nothing to print, an empty page is one ornament" {
  nothing = Choices { has_weather: false, has_advertisements: false, has_guest_book: false }
  expect front_fillers(Paper {}, nothing).map(filler => filler.slot.kind) == [:ornament]
}
