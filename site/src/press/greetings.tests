// Tests whole editions that have greetings.
import ../sample
import ../testing/checks { check }
import ../testing/papers {
  crowded_paper, drawn_greetings, longest_wish, short_paper, tables, widest_greetings,
  with_any_pins,
}
import ./editing
import ./edition { compose }
import ./paper { Dials, Era, Greeting, Paper }

test "any greetings keep the rules, with no news, a little, a lot, or any pins" (
  seed: u32,
  dials: Dials,
) {
  set_time_limit(300s)
  for paper in [Paper {}, short_paper(), crowded_paper(seed, dials), with_any_pins(seed, dials)] {
    _ = check(Paper { ..paper, dials, greetings: drawn_greetings(seed, 30) })
  }
}

test "the sample with three greetings is one page" {
  expect check(Paper { ..sample.retirement(), greetings: tables(3) }).pages.size == 1
}

test "greetings count when the size of the text is chosen" {
  paper = Paper { ..short_paper(), greetings: tables(12) }
  expect check(paper).pages.size == 1
  narrow = Paper { ..paper, dials: Dials { columns: 3 } }
  expect check(Paper { ..narrow, greetings: [] }).frame.text_size == 52
  edition = check(narrow)
  expect edition.frame.text_size < 52 and edition.pages.size == 1
}

test "sixty greetings go on after the news, give way to it, and leave pins where they are" {
  set_time_limit(120s)
  var paper = Paper { ..sample.retirement(), greetings: tables(60) }
  paper.greetings[0].message = longest_wish
  expect longest_wish.char_count() == 280
  expect check(paper).pages.map(page => page.blocks.size) == [8, 0]

  editing.apply(edit paper, it => it.dials.loudness = 11)
  shown = check(paper)
  expect not shown.pages[1].blocks.is_empty()
  pins = paper.stories.filter_map(story => shown.pin_for(story.id))[..2].map(pin => pin)
  editing.apply(edit paper, it => it.pins = pins)
  expect compose(paper) == shown

  editing.reshuffle(edit paper, shown, 1)
  shuffled = check(paper)
  for pin in pins { expect shuffled.pin_for(pin.id) == pin }
}

test "a change to what's printed of the greetings brings pins into force, and a blank one doesn't" {
  pin = compose(sample.retirement()).pin_for(3) else panic("the cake isn't in front")
  var paper = Paper { ..sample.retirement(), pins: [pin] }
  editing.apply(edit paper, it => it.greetings.push(Greeting { id: 1, picture: :emblem(:cake) }))
  expect paper.pins_in_force.is_empty()
  editing.apply(edit paper, it => it.greetings[0].title = "Hello")
  expect paper.pins_in_force == [pin]
}

test "the widest greetings are whole and inside their boxes, at the ends of every dial" {
  set_time_limit(120s)
  dials = Dials { columns: each(2, 6), loudness: each(1, 11), era: each(Era.all) }
  for letter in ["W", "家", "\u{fb04}"] {
    _ = check(Paper { ..sample.retirement(), dials, greetings: widest_greetings(letter) })
  }
}

test "a title is no larger than a headline that has shrunk below the text" {
  var paper = Paper { ..sample.retirement(), greetings: tables(1), dials: Dials { loudness: 1 } }
  paper.stories[7].headline = "\u{fb04}".repeat(35)
  edition = check(Paper { ..paper, dials: Dials { ..paper.dials, era: :victorian } })
  expect edition.greetings[0].contents.lines[0].look.size < edition.frame.text_size * 6 / 5
}
