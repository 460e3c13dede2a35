// What a person types and chooses. Everything on the page is worked out from a Paper.
import json { Json }
import unicode
import ./grid { Grid, Rect }
import ./typed { has_words, reading }

// A story's head has to fit on one page, so its parts have a limit. Its text has none.
pub const longest_heading = 140

pub type Heading = Text where it.char_count() <= longest_heading, "That's too long for a heading."
pub type Columns = Int where 2 <= it <= 6
pub type Loudness = Int where 1 <= it <= 11
pub type Era = victorian | jazz_age | postwar | tabloid | modern

pub data Dials { columns: Columns = 5, era: Era = :jazz_age, loudness: Loudness = 6 }

// A photo's pixels are saved apart from the paper, under its key.
pub type Source = engraving(Engraving) | photo(Text)
pub type Engraving = schoolhouse | cake | sailboat | trophy

// A picture's height, as a percentage of its width, rounded down. Beyond these it's only a line.
pub type Shape = Int where 2 <= it <= 5000

pub fn shape_of(width: Int, height: Int) -> Shape { (100 * height / width).clamp(2, 5000) }

pub data Picture { source: Source, shape: Shape = 66, caption: Heading = "" }

pub data Story {
  key id: Int,
  headline: Heading = "",
  subheading: Heading = "",
  byline: Heading = "",
  body: Text = "",
  picture: Picture? = none,
  // With none, the story follows the Headlines dial.
  loudness: Loudness? = none,
}

pub type Emblem =
  | sun
  | cloud
  | rain
  | wind
  | snow
  | teapot
  | armchair
  | spectacles
  | scissors
  | clock
  | cake
  | umbrella
  | bicycle
  | key
  | music
  | camera
  | flower
  | dog
  | ship
  | radio
  | car
  | phone
  | book

pub const longest_label = 40
pub const longest_message = 280

pub type Label = Text
  where it.char_count() <= longest_label, "That's too long for a title or a name."

pub type Message = Text where it.char_count() <= longest_message, "That's too long for a message."

pub data Snapshot { photo: Text, shape: Shape }
pub type Decoration = emblem(Emblem) | snapshot(Snapshot)

pub data Greeting {
  key id: Int,
  title: Label = "",
  message: Message = "",
  signature: Label = "",
  picture: Decoration? = none,
}

pub data Masthead {
  name: Heading = "",
  motto: Heading = "",
  place: Heading = "",
  date: Heading = "",
}

pub type Scale = fahrenheit | celsius

// What may be invented to fill the holes.
pub data Choices {
  has_weather: Bool = true,
  has_advertisements: Bool = true,
  has_guest_book: Bool = true,
  scale: Scale = :fahrenheit,
  guest_book_title: Label = "",
  // The titles of the advertisements that are barred, and perhaps the weather's.
  struck_out: List<Text> = [],
}

// The block that a story had when it was pinned. `is_whole` says that all of the story was in it.
pub data Pin { id: Int, rect: Rect, grid: Grid, is_whole: Bool }
  where grid.holds(rect) and grid.columns < 10 and grid.rows < 1000

// The stories are in order of importance. `shuffle` seeds the search for a layout.
pub data Paper {
  masthead: Masthead = Masthead {},
  stories: List<Story> = [],
  greetings: List<Greeting> = [],
  choices: Choices = Choices {},
  dials: Dials = Dials {},
  shuffle: u32 = 0,
  pins: List<Pin> = [],
  // The search goes by these, which catch up with `pins` the next time that the page has to change.
  // So putting a pin in or taking it out moves nothing. After a reshuffle they're for the places
  // that the stories had then, while `pins` keeps the places that were asked for.
  pins_in_force: List<Pin> = [],
}

pub Paper is Json

pub fn Story.caption(self) -> Str {
  if @picture is some(picture) { picture.caption } else { "" }
}

// These are the paper's dials, but with Headlines at the story's own number if it has one.
pub fn Story.dials_under(self, dials: Dials) -> Dials {
  Dials { ..dials, loudness: @loudness else dials.loudness }
}

pub fn Story.word_count(self) -> Int {
  [@headline[..], @subheading, @caption(), @byline, @body].sum(text => unicode.words(text).size)
}

// All that was typed for a story, in the order that it's to be read.
pub spec fn story_reading(story: Story) -> [Int] {
  reading(story.headline)
    + reading(story.subheading)
    + (if story.picture is some(picture) { reading(picture.caption) } else { [] })
    + reading(story.byline)
    + reading(story.body)
}

// A story that has only just been added takes no room on the page.
pub fn Story.is_blank(self) -> Bool {
  claim result == (story_reading(self).size == 0 and @picture is none)

  @picture is none
    and not (has_words(@headline)
      or has_words(@subheading)
      or has_words(@byline)
      or has_words(@body))
}

pub fn Greeting.snapshot(self) -> Snapshot? {
  if @picture is some(:snapshot(snapshot)) { snapshot } else { none }
}

pub fn Greeting.emblem(self) -> Emblem? {
  if @picture is some(:emblem(emblem)) { emblem } else { none }
}

pub spec fn greeting_reading(greeting: Greeting) -> [Int] {
  reading(greeting.title) + reading(greeting.message) + reading(greeting.signature)
}

// An emblem alone isn't worth a box.
pub fn Greeting.is_blank(self) -> Bool {
  claim result == (greeting_reading(self).size == 0 and @picture is not some(:snapshot(_)))

  @snapshot() is none and not (has_words(@title) or has_words(@message) or has_words(@signature))
}

pub fn Paper.written_greetings(self) -> List<Greeting> {
  @greetings.filter(greeting => not greeting.is_blank())
}
