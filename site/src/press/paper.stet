// What a person types and chooses. Everything on the page is worked out from a Paper.
import json { Json }
import unicode

// A story's head has to fit on one page, so its parts have a limit. Its text has none.
pub const longest_heading = 140

pub type Heading = Text where it.char_count() <= longest_heading, "That's too long for a heading."
pub type Columns = Int where 2 <= it <= 6
pub type Loudness = Int where 1 <= it <= 11
pub type Era = victorian | jazz_age | postwar | tabloid | modern

pub data Dials { columns: Columns = 5, era: Era = :jazz_age, loudness: Loudness = 6 }

pub data Story {
  key id: Int,
  headline: Heading = "",
  subheading: Heading = "",
  byline: Heading = "",
  body: Text = "",
}

pub data Masthead {
  name: Heading = "",
  motto: Heading = "",
  place: Heading = "",
  date: Heading = "",
}

// The stories are in order of importance. `shuffle` seeds the search for a layout.
pub data Paper {
  masthead: Masthead = Masthead {},
  stories: List<Story> = [],
  dials: Dials = Dials {},
  shuffle: u32 = 0,
}

pub Paper is Json

pub fn Story.word_count(self) -> Int {
  [@headline[..], @subheading, @byline, @body].sum(text => unicode.words(text).size)
}

// A story that has only just been added takes no room on the page.
pub fn Story.is_blank(self) -> Bool { @word_count() == 0 }
