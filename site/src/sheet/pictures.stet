// Finds the address of a story's picture.
import ../press/paper { Paper, Source }

pub fn of_story(paper: Paper, id: Int) -> Url? {
  story = try paper.stories.first_where(story => story.id == id)
  address((try story.picture).source)
}

pub fn address(source: Source) -> Url? {
  match source {
    :engraving(engraving) => "/drawings/{engraving.name}.svg"
    :photo(_) => none
  }
}
