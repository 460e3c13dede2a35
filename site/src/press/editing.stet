// The changes that can be made to a paper, beyond those that lists.stet makes to one of its lists.
import ./edition { Edition }
import ./inventions { Blurb, is_wanted, weather_title }
import ./lists
import ./paper { Choices, Greeting, Paper, Pin, Story, story_reading }

// Every edit goes through here, so that the pins are in force before anything can move.
pub fn apply(edit paper: Paper, change: fn(edit Paper)) {
  before = copy paper
  change(edit paper)
  drop_stray_pins(edit paper)
  if (paper.stories, paper.dials) != (before.stories, before.dials)
      or paper.written_greetings() != before.written_greetings() {
    paper.pins_in_force = copy paper.pins
  }
}

pub fn drop_stray_pins(edit paper: Paper) {
  paper.pins.retain(pin => paper.stories.any(story => story.id == pin.id))
}

// Pinned stories are held where they're shown, which needn't be where they were pinned. Pins that
// had no room come last, so they can only take room that's spare.
pub fn reshuffle(edit paper: Paper, shown: Edition, shuffle: u32) {
  slipped = paper.pins.filter(pin => has_slipped(paper, shown, pin.id))
  holding = paper.pins.filter(pin => not slipped.has(pin))
  paper.pins_in_force = holding.map(pin => shown.pin_for(pin.id) else pin) + slipped
  paper.shuffle = shuffle
}

// After the dials or the stories change, there may be no room for a pin.
pub fn has_slipped(paper: Paper, shown: Edition, id: Int) -> Bool {
  is_in_force = paper.pins.any(pin => pin.id == id and paper.pins_in_force.has(pin))
  is_in_force and shown.article(id) is not none and not shown.held.has(id)
}

pub fn is_pinned(paper: Paper, id: Int) -> Bool { paper.pins.any(pin => pin.id == id) }

pub fn put_in(edit paper: Paper, pin: Pin) {
  if not is_pinned(paper, pin.id) { paper.pins.push(pin) }
}

pub fn take_out(edit paper: Paper, id: Int) { paper.pins.retain(pin => pin.id != id) }

pub fn add_all(edit paper: Paper, stories: [Story], is_replacing: Bool) {
  spec kept = if is_replacing { [] } else { readings(old paper.stories) }
  claim readings(paper.stories) == kept + readings(stories)
  claim paper.greetings == old paper.greetings
  claim is_replacing or (old paper.stories).is_prefix_of(paper.stories)

  if is_replacing { (paper.stories, paper.pins) = ([], []) }
  for i, story in stories {
    invariant readings(paper.stories) == kept + readings(stories[..i])

    lists.add(edit paper.stories, story)
  }
}

spec fn readings(stories: [Story]) -> [Int] { stories.flat_map(story => story_reading(story)) }

pub fn strike_out(edit choices: Choices, title: Str) {
  claim not is_wanted(title, choices)
  claim every other in old choices.struck_out { choices.struck_out.has(other) }

  if not choices.struck_out.has(title) { choices.struck_out.push(title) }
}

// Striking out the weather turns its switch off, so the switch brings it back too.
pub fn switch_weather(edit choices: Choices, is_on: Bool) {
  claim is_wanted(weather_title, choices) == is_on

  choices.has_weather = is_on
  choices.struck_out.retain(title => title != weather_title)
}

pub fn make_ours(edit paper: Paper, blurb: Blurb) {
  claim not is_wanted(blurb.title, paper.choices)

  strike_out(edit paper.choices, blurb.title)
  lists.add(edit paper.greetings, Greeting {
    id: 0,
    title: blurb.title,
    message: blurb.text,
    signature: blurb.sign_off,
    picture: :emblem(blurb.emblem),
  })
}
