// A story's words, measured in the fonts that they'll be printed in.
import ./faces { Font, em }
import ./frame { Frame }
import ./paper { Dials, Shape, Story, story_reading }
import ./style
import ./typed { lines_of, nothing_reads_empty, reading }
import ./words { Word, measure, spelling }

pub const text_font = Font { face: :serif }
pub const caption_font = Font { face: :serif_italic }

// A wider word than this in a heading is cut, so that it can't shrink every headline below it.
pub const widest_heading_word = 14 * em

// But a headline shrinks sooner than have a word of up to this many characters cut.
const longest_whole = 35

pub data HeadlineType { font: Font, size: Int }

pub data Manuscript {
  id: Int,
  // These are the paper's, but with Headlines at the story's own number if it has one.
  dials: Dials,
  headline_type: HeadlineType,
  headline: List<Word>,
  subheading: List<Word>,
  picture_shape: Shape?,
  caption: List<Word>,
  byline: List<Word>,
  paragraphs: List<List<Word>>,
}

pub spec fn head_words(story: Manuscript) -> [Word] {
  story.headline + story.subheading + story.caption
}

// These are the words that have to be printed, in the order that they have to come.
pub spec fn all_words(story: Manuscript) -> [Word] {
  head_words(story) + story.byline + story.paragraphs.flat_map(words => words)
}

// It has just the words that were typed, and its headline is the one that was typed.
pub spec fn is_copy_of(measured: Manuscript, story: Story) -> Bool {
  opaque
  measured.id == story.id
    and spelling(all_words(measured)) == story_reading(story)
    and spelling(measured.headline) == reading(story.headline)
}

// A story's number stands in for the Headlines dial, and the other dials apply to every story.
pub spec fn has_its_dials(measured: Manuscript, story: Story, dials: Dials) -> Bool {
  match story.loudness {
    none => measured.dials == dials
    some(number) => measured.dials == Dials { ..dials, loudness: number }
  }
}

pub fn Manuscript.new(
  story: Story,
  headline_type: HeadlineType,
  paper_dials: Dials,
  frame: Frame,
) -> Manuscript {
  claim is_copy_of(result, story) and result.headline_type == headline_type
  claim has_its_dials(result, story, paper_dials)

  proof nothing_reads_empty()
  (dials, fonts) = (story.dials_under(paper_dials), style.period(paper_dials.era))
  widest_word = frame.width_of(1) * em / frame.text_size - em
  Manuscript {
    id: story.id,
    dials,
    headline_type,
    headline: measure_headline(story.headline, headline_type.font),
    subheading: measure(story.subheading, fonts.subheading, widest_heading_word),
    picture_shape: story.picture?.shape,
    caption: measure(story.caption(), caption_font, widest_word),
    byline: measure(story.byline, fonts.label, widest_word),
    paragraphs: measure_paragraphs(story.body, widest_word),
  }
}

pub fn measure_headline(headline: Str, font: Font) -> List<Word> {
  measure(headline, font, widest_heading_word, longest_uncut: longest_whole)
}

pub fn measure_paragraphs(body: Str, widest_word: Int) -> List<List<Word>> {
  claim spelling(result.flat_map(words => words)) == reading(body)

  lines = lines_of(body)
  var paragraphs = List<List<Word>>()
  for i, line in lines {
    invariant spelling(paragraphs.flat_map(words => words))
      == lines[..i].flat_map(it => reading(it))

    paragraphs.push(measure(line, text_font, widest_word))
  }

  paragraphs
}

pub fn manuscripts(
  stories: [Story],
  types: [HeadlineType],
  dials: Dials,
  frame: Frame,
) -> List<Manuscript> {
  require types.size == stories.size
  claim result.size == stories.size and every i, story in stories { is_copy_of(result[i], story) }
  claim every i, story in stories { has_its_dials(result[i], story, dials) }
  claim every i in 0..stories.size { result[i].headline_type == types[i] }

  List.filled_by(stories.size, rank => Manuscript(stories[rank], types[rank], dials, frame))
}
