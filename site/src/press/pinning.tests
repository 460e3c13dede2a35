// Tests whole editions that have pins, as the paper is changed under them.
import ../sample
import ../testing/checks { check }
import ../testing/checks/nearness { check_nearness }
import ../testing/papers {
  Length, ShortLength, Sketch, UsualShape, numbered, paper_of, with_any_pins,
}
import ./editing
import ./edition { Edition, compose }
import ./grid { Rect }
import ./lists
import ./page { Block }
import ./paper { Dials, Loudness, Paper, Picture, Pin, Story }

type Id = Int where 1 <= it <= 8

type Step =
  | toggle_pin(Id)
  | reshuffle
  | turn(Dials)
  | set_loudness(Id, Loudness?)
  | make_lead(Id)
  | rewrite(Id, Length, UsualShape?)
  | erase(Id)

type Steps = List<Step> where it.size <= 8

fn take_step(edit paper: Paper, step: Step, shown: Edition) {
  editing.apply(edit paper, it => match step {
    :toggle_pin(id) => if editing.is_pinned(it, id) {
      editing.take_out(edit it, id)
    } else if shown.pin_for(id) is some(pin) {
      editing.put_in(edit it, pin)
    }
    :reshuffle => editing.reshuffle(edit it, shown, it.shuffle + 1)
    :turn(dials) => it.dials = dials
    :set_loudness(id, loudness) =>
      lists.revise(edit it.stories, id, story => story.loudness = loudness)
    :make_lead(id) => lists.move_to(edit it.stories, id, 0)
    :rewrite(id, length, size) => lists.revise(edit it.stories, id, story => {
      story.body = numbered("w", length)
      story.picture = size.map(shape => Picture { source: :photo(""), shape })
    })
    :erase(id) => lists.revise(edit it.stories, id, story => story = Story { id })
  })
}

fn blocks(edition: Edition) -> List<List<Block>> { edition.pages.map(page => page.blocks) }

test "pins move nothing, and then hold through every shuffle" (
  sketches: List<Sketch>,
  dials: Dials,
  ids: (u8, u8),
) {
  set_time_limit(120s)
  var paper = paper_of(sketches, dials, 0)
  for id in [ids.0 % 4, ids.1 % 4] {
    pin = compose(paper).pin_for(id) else continue
    before = blocks(compose(paper))
    editing.apply(edit paper, it => editing.put_in(edit it, pin))
    expect blocks(compose(paper)) == before

    take_step(edit paper, :reshuffle, compose(paper))
    edition = check(paper)
    for kept in paper.pins { expect edition.pin_for(kept.id)?.rect == kept.rect }
  }
}

type Sentences = Int where 0 <= it <= 90

test "photos with a few sentences each leave no holes, and hold their places when pinned" (
  photos: List<(ShortLength, Sentences, UsualShape)>,
  dials: Dials,
  most_pins: u8,
) {
  set_time_limit(120s)
  sketches =
    photos.map(((headline, body, shape)) => Sketch { headline, subheading: 0, body, shape })
  var paper = paper_of(sketches, dials, 0)
  shown = check(paper)
  paper.pins = paper.stories.reversed().filter_map(story => shown.pin_for(story.id))
  paper.pins.truncate(min(most_pins % 9, paper.pins.size))
  take_step(edit paper, :reshuffle, shown)
  edition = check(paper)
  for pin in paper.pins { expect edition.pin_for(pin.id)?.rect == pin.rect }
}

test "the rules hold when a dial is turned under pins" (
  sketches: List<Sketch>,
  dials: Dials,
  turned: Dials,
) {
  set_time_limit(120s)
  var paper = paper_of(sketches, dials, 0)
  edition = compose(paper)
  paper.pins = paper.stories.filter_map(story => edition.pin_for(story.id))
  editing.apply(edit paper, it => it.dials = turned)
  _ = check(paper)
}

// "No room for its pin" is only said of a story that wants room. Any other that's pinned stays put.
fn check_warnings(paper: Paper, shown: Edition) {
  var shuffled = paper
  take_step(edit shuffled, :reshuffle, shown)
  after = compose(shuffled)
  for story in paper.stories {
    is_pinned = editing.is_pinned(paper, story.id)
    if editing.has_slipped(paper, shown, story.id) {
      expect is_pinned and not story.is_blank()
    } else if is_pinned and not story.is_blank() {
      expect shown.pin_for(story.id) is some(pin) and after.pin_for(story.id)?.rect == pin.rect
    }
  }
}

test "the rules hold whatever is done to a paper that has pins" (
  pinned: (Id, Id, Id),
  dials: Dials,
  steps: Steps,
) {
  set_time_limit(300s)
  var paper = sample.retirement(), shown = compose(paper)
  start: List<Step> = [:toggle_pin(pinned.0), :toggle_pin(pinned.1), :toggle_pin(pinned.2)]
  for step in start + [:turn(dials), :toggle_pin(pinned.0), :reshuffle] + steps {
    holding = paper.pins
      .filter(pin => shown.held.has(pin.id) or not paper.pins_in_force.has(pin))
      .map(pin => pin.id)

    take_step(edit paper, step, shown)
    before = replace(edit shown, check(paper))
    check_warnings(paper, shown)
    if step is :toggle_pin(_) { expect blocks(shown) == blocks(before) }
    if step is not :reshuffle { continue }
    for id in holding { expect shown.pin_for(id)?.rect == before.pin_for(id)?.rect }
  }
}

test "any two of the sample's pins take the nearest places, when a dial is turned" {
  set_time_limit(300s)
  (older, newer) = (each(1..=8), each(1..=8))
  var paper = sample.retirement()
  shown = compose(paper)
  paper.pins_in_force = [older, newer].filter_map(id => shown.pin_for(id))
  for dials in [
    Dials { loudness: 5 },
    Dials { loudness: 8 },
    Dials { columns: 2 + (older + newer) % 5 },
  ] {
    paper.dials = dials
    check_nearness(paper, compose(paper))
  }
}

test "a reader can follow a lead that pins have broken into three parts on one page" {
  var paper = sample.retirement()
  dials = Dials { columns: 5, era: :modern, loudness: 6 }
  for step in [Step.toggle_pin(3), :toggle_pin(4), :toggle_pin(7), :turn(dials)] {
    take_step(edit paper, step, compose(paper))
  }

  expect check(paper).articles[0].pieces.map(piece => piece.block.page) == [1, 1, 1]
}

test "a lead that pins have broken up goes on lower or to the right, and the pins go back" {
  var paper = sample.retirement()
  pinned = compose(paper)
  for id in reverse 1..=8 { take_step(edit paper, :toggle_pin(id), pinned) }
  for loudness in [9, 10] {
    take_step(edit paper, :turn(Dials { loudness }), compose(paper))
    places = check(paper).articles[0].pieces.map(it => (it.block.page, it.area.y, it.area.x))
    expect places.size > 1 and places == places.sorted()
  }

  take_step(edit paper, :turn(Dials {}), compose(paper))
  edition = check(paper)
  for id in 1..=8 { expect edition.pin_for(id) == pinned.pin_for(id) }
}

test "a lead that has a picture and no text leaves no bare column, even if it's pinned" {
  set_time_limit(120s)
  var paper = sample.retirement()
  if each(false, true) { take_step(edit paper, :toggle_pin(1), compose(paper)) }
  editing.apply(edit paper, it => {
    (it.stories[0].body, it.stories[0].byline) = ("", "")
    it.dials = Dials { columns: 2, loudness: each(6, 11) }
  })

  edition = check(paper)
  expect edition.articles[0].pieces[0].picture is not none
}

test "the rules hold under any pins" (seed: u32, dials: Dials) {
  set_time_limit(120s)
  _ = check(with_any_pins(seed, dials))
}

test "a story that a file pins twice passes over no space" {
  _ = check(with_any_pins(5400, Dials { era: :tabloid, loudness: 1 }))
}

test "a reader can follow a story whose last two lines are under a notice six columns wide" {
  // The pin has two rows for the head and ten for text, which hold 59 lines and a notice.
  var paper = Paper {
    stories: [Story { id: 1, body: "a\n".repeat(61) }],
    dials: Dials { columns: 6 },
  }

  (rect, grid) = (Rect { column: 0, span: 6, top: 0, height: 12 }, compose(paper).frame.grid())
  paper.pins_in_force = [Pin { id: 1, rect, grid, is_whole: false }]
  pieces = check(paper).articles[0].pieces
  expect pieces.last().map(piece => (piece.block.rect.span, piece.block.items)) == (6, 2)
}
