// A galley is a story that's been set in type, but hasn't yet been given a place. All columns are
// equally wide, so its text is broken into lines just once. Its head depends on its block's width.
import ./frame { Frame }
import ./lines { words_in, wrap }
import ./manuscript { HeadlineType, Manuscript, caption_font, text_font }
import ./printing { Look }
import ./spacing { Spacing, spacing_for }
import ./style { Align }
import ./words { Word, spell }

pub data TextLine { words: List<Word>, look: Look, indent: Int = 0 }

pub spec fn words_set(lines: [TextLine]) -> [Word] { lines.flat_map(line => line.words) }

pub type Galley {
  pub readonly story: Manuscript,
  pub readonly headline_align: Align,
  pub readonly headline_spacing: Spacing,
  pub readonly subheading: Look,
  pub readonly caption: Look,
  pub readonly lines: List<TextLine>,
  // The search aims for a block of at least this many columns, and a picture about this wide.
  pub readonly least_span: Size,
  pub readonly picture_width: Int,
}
  claim words_set(@lines) == @story.byline + @story.paragraphs.flat_map(words => words)
  claim @subheading.role == :subheading and @caption.role == :caption
  claim every line in @lines { line.look.role != :headline }

pub fn Galley.headline(self) -> Look {
  claim result.font == @story.headline_type.font

  HeadlineType { font, size } = @story.headline_type
  Look { role: :headline, font, size, align: @headline_align }
}

// Sets the stories, which come in order of importance.
pub fn set_all(stories: [Manuscript], frame: Frame) -> List<Galley> {
  claim result.map(galley => galley.story) == stories

  List.filled_by(stories.size, rank => Galley(stories[rank], rank, frame))
}

fn Galley.new(story: Manuscript, rank: Int, frame: Frame) -> Galley {
  claim result.story == story

  period = style.period(story.dials.era)
  (align, text_size) = (period.headline_align, frame.text_size)
  HeadlineType { font, size } = story.headline_type
  subheading_size = min(text_size * 9 / 8 + size / 14, size * 3 / 4)
  byline = Look { role: :byline, font: period.label, size: text_size * 3 / 4, align }
  text = Look { role: :text, font: text_font, size: text_size, align: period.text_align }
  lines = set_paragraph(story.byline, byline, frame, indent: 0) + set_text(story, text, frame)

  // A brief lead isn't spread so thin that its columns would have only a line or two each.
  columns_filled = lines.size / 5 + if story.picture_shape is none { 1 } else { 3 }
  Galley {
    story,
    headline_align: align,
    headline_spacing: spacing_for(font.reach(spell(story.headline)), size, font.is_capitals),
    subheading: Look { role: :subheading, font: period.subheading, size: subheading_size, align },
    caption: Look { role: :caption, font: caption_font, size: text_size * 9 / 10, align },
    lines,
    least_span: min(style.least_span(story.dials, rank), columns_filled),
    picture_width: if rank == 0 { 1000 } else { 560 },
  }
}

fn set_text(story: Manuscript, look: Look, frame: Frame) -> List<TextLine> {
  claim words_set(result) == story.paragraphs.flat_map(words => words)
  claim every line in result { line.look.role == look.role }

  var lines = List<TextLine>()
  for paragraph in story.paragraphs {
    indent = if lines.is_empty() { 0 } else { look.size }
    lines += set_paragraph(paragraph, look, frame, indent)
  }

  lines
}

fn set_paragraph(words: [Word], look: Look, frame: Frame, indent: Int) -> List<TextLine> {
  claim words_set(result) == words
  claim every line in result { line.look.role == look.role }

  // A line may run over by a fortieth and be squeezed, which saves many a gaping one.
  width = look.measure_of(frame.width_of(1)) * 41 / 40
  wrapped = wrap(words, width, indent: look.measure_of(indent))
  var lines = List<TextLine>()
  for i, line in wrapped {
    invariant words_set(lines) == words_in(wrapped[..i])

    align = if i + 1 == wrapped.size and look.align == :justified { :left } else { look.align }
    lines.push(TextLine {
      words: line.words,
      look: Look { ..look, align },
      indent: if i == 0 { indent } else { 0 },
    })
  }

  lines
}
