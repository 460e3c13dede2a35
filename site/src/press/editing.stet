// The changes that can be made to a paper's stories and pins.
import ./paper { Paper, Pin, Story }

// Every change goes through here, so that the pins are in force before anything can move.
pub fn apply(edit paper: Paper, change: fn(edit Paper)) {
  before = copy paper
  change(edit paper)
  paper.pins.retain(pin => paper.stories.any(story => story.id == pin.id))
  if (paper.stories, paper.dials, paper.shuffle) != (before.stories, before.dials, before.shuffle) {
    paper.pins_in_force = copy paper.pins
  }
}

pub fn is_pinned(paper: Paper, id: Int) -> Bool { paper.pins.any(pin => pin.id == id) }

pub fn put_in(edit paper: Paper, pin: Pin) {
  if not is_pinned(paper, pin.id) { paper.pins.push(pin) }
}

pub fn take_out(edit paper: Paper, id: Int) { paper.pins.retain(pin => pin.id != id) }

pub fn rank_of(paper: Paper, id: Int) -> Size? { paper.stories.find_where(story => story.id == id) }

// Adds a story as the least important, with an id that no other has.
pub fn add(edit paper: Paper, story: Story) {
  id = (paper.stories.map(other => other.id).max() else 0) + 1
  paper.stories.push(Story { ..story, id })
}

pub fn add_all(edit paper: Paper, stories: [Story], is_replacing: Bool) {
  if is_replacing { (paper.stories, paper.pins) = ([], []) }
  for story in stories { add(edit paper, story) }
}

// Does nothing if the story has gone, as it may have in another tab.
pub fn revise(edit paper: Paper, id: Int, change: fn(edit Story)) {
  if rank_of(paper, id) is some(rank) { change(edit paper.stories[rank]) }
}

pub fn move_to(edit paper: Paper, id: Int, rank: Size) {
  from = rank_of(paper, id) else return
  story = paper.stories.remove(from)
  paper.stories.insert(min(rank, paper.stories.size), story)
}
