// The changes that can be made to a paper's list of stories.
import ./paper { Paper, Story }

pub fn rank_of(paper: Paper, id: Int) -> Size? { paper.stories.find_where(story => story.id == id) }

// Adds a story as the least important, with an id that no other has.
pub fn add(edit paper: Paper, story: Story) {
  id = (paper.stories.map(other => other.id).max() else 0) + 1
  paper.stories.push(Story { ..story, id })
}

// Does nothing if the story has gone, as it may have in another tab.
pub fn revise(edit paper: Paper, id: Int, change: fn(edit Story)) {
  if rank_of(paper, id) is some(rank) { change(edit paper.stories[rank]) }
}

pub fn move_to(edit paper: Paper, id: Int, rank: Size) {
  from = rank_of(paper, id) else return
  story = paper.stories.remove(from)
  paper.stories.insert(min(rank, paper.stories.size), story)
}
