// A story's words, measured in the fonts that they'll be printed in.
import ./faces { Font, em }
import ./frame { Frame }
import ./paper { Dials, Shape, Story }
import ./style
import ./words { Word, measure }

pub const text_font = Font { face: :serif }
pub const caption_font = Font { face: :serif_italic }

// A longer word than this in a heading is cut, so that it can't shrink every headline below it.
const widest_heading_word = 14 * em

pub data Manuscript {
  id: Int,
  headline: List<Word>,
  subheading: List<Word>,
  picture_shape: Shape?,
  caption: List<Word>,
  byline: List<Word>,
  paragraphs: List<List<Word>>,
}

pub spec fn head_words(story: Manuscript) -> [Word] {
  story.headline + story.subheading + story.caption
}

// These are the words that have to be printed, in the order that they have to come.
pub spec fn all_words(story: Manuscript) -> [Word] {
  head_words(story) + story.byline + story.paragraphs.flat_map(words => words)
}

pub fn Manuscript.new(story: Story, rank: Int, dials: Dials, frame: Frame) -> Manuscript {
  fonts = style.period(dials.era)
  widest_word = frame.width_of(1) * em / frame.text_size - em
  Manuscript {
    id: story.id,
    headline: measure(story.headline, style.headline_font(dials, rank), widest_heading_word),
    subheading: measure(story.subheading, fonts.subheading, widest_heading_word),
    picture_shape: story.picture?.shape,
    caption: measure(story.caption(), caption_font, widest_word),
    byline: measure(story.byline, fonts.label, widest_word),
    paragraphs: story.body.lines().map(paragraph => measure(paragraph, text_font, widest_word)),
  }
}
