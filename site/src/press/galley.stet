// A galley is a story that's been set in type, but hasn't yet been given a place. All columns are
// equally wide, so its text is broken into lines just once. Its head depends on its block's width.
import ./faces { em }
import ./frame { Frame }
import ./headlines { Spacing, Wish, spacing_for }
import ./lines { words_in, wrap }
import ./manuscript { Manuscript, caption_font, text_font, widest_heading_word }
import ./printing { Look }
import ./style
import ./words { Word, spell, width_of }

pub data TextLine { words: List<Word>, look: Look, indent: Int = 0 }

pub spec fn words_set(lines: [TextLine]) -> [Word] { lines.flat_map(line => line.words) }

pub type Galley {
  pub readonly story: Manuscript,
  pub readonly headline: Look,
  pub readonly headline_spacing: Spacing,
  pub readonly subheading: Look,
  pub readonly caption: Look,
  pub readonly lines: List<TextLine>,
  // The search aims for a block of at least this many columns, and a picture about this wide.
  pub readonly least_span: Size,
  pub readonly picture_width: Int,
}
  claim words_set(@lines) == @story.byline + @story.paragraphs.flat_map(words => words)
  claim @headline.role == :headline
    and @subheading.role == :subheading
    and @caption.role == :caption
  claim every line in @lines { line.look.role != :headline }

// Sets the stories, which come in order of importance.
pub fn set_all(stories: [Manuscript], frame: Frame) -> List<Galley> {
  claim result.map(galley => galley.story) == stories
  claim every lesser in 0..result.size {
    every greater in 0..lesser {
      result[lesser].headline.size <= result[greater].headline.size
    }
  }

  // Nor does a lesser headline look the larger by being in a face with taller letters.
  claim every lesser in 0..result.size {
    every greater in 0..lesser {
      capitals_of(result[lesser].headline) <= capitals_of(result[greater].headline)
    }
  }

  // Of two stories that have the same dials, the lesser isn't even given such a face.
  claim every lesser in 0..result.size {
    every greater in 0..lesser {
      stories[lesser].dials != stories[greater].dials
        or result[lesser].headline.font.face.capital_height
          <= result[greater].headline.font.face.capital_height
    }
  }

  // The lead has the size that it asks for. So has a story with the same dials as the one above it,
  // unless that one is smaller.
  claim if stories.size > 0 { result[0].headline.size == wished_size(stories[0], 0, frame) }
  claim every rank in 1..stories.size {
    stories[rank].dials != stories[rank - 1].dials
      or result[rank].headline.size
        == min(wished_size(stories[rank], rank, frame), result[rank - 1].headline.size)
  }

  wishes = List.filled_by(stories.size, rank => Wish {
    size: wished_size(stories[rank], rank, frame),
    face: style.headline_font(stories[rank].dials, rank).face,
  })

  sizes = headlines.in_order_of_rank(wishes)
  List.filled_by(stories.size, rank => Galley(stories[rank], rank, sizes[rank], frame))
}

spec fn capitals_of(look: Look) -> Int { look.size * look.font.face.capital_height }

// Each story has the face and the capitals that its own dials ask for, whatever the others' are.
pub proof fn fonts_are_granted(stories: [Manuscript], rank: Size, frame: Frame) {
  require rank < stories.size
  claim if set_all(stories, frame) returns galleys {
    galleys[rank].headline.font == style.headline_font(stories[rank].dials, rank)
  }
}

// A headline is sized for the narrowest block in which it would take about two lines. A very
// long word gets a wider block, or it would shrink this headline and the lesser ones for nothing.
fn wished_size(story: Manuscript, rank: Int, frame: Frame) -> Int {
  target = style.headline_target(story.dials, rank, frame.text_size)
  width = width_of(story.headline) * target / em
  long_word = story.headline.map(word => word.width).filter(it => it > widest_heading_word).max()
  wanted = max((5 * width).ceil_div(12), (long_word else 0) * target / em)
  var span = style.least_span(story.dials, rank)
  while span < frame.columns and frame.width_of(span) < wanted { span += 1 }
  headlines.size_to_fill(story.headline, frame.width_of(span), target)
}

fn Galley.new(story: Manuscript, rank: Int, size: Int, frame: Frame) -> Galley {
  claim result.story == story and result.headline.size == size
  claim result.headline.font == style.headline_font(story.dials, rank)

  period = style.period(story.dials.era)
  (align, text_size) = (period.headline_align, frame.text_size)
  font = style.headline_font(story.dials, rank)
  subheading_size = min(text_size * 9 / 8 + size / 14, size * 3 / 4)
  byline = Look { role: :byline, font: period.label, size: text_size * 3 / 4, align }
  text = Look { role: :text, font: text_font, size: text_size, align: period.text_align }
  lines = set_paragraph(story.byline, byline, frame, indent: 0) + set_text(story, text, frame)

  // A brief lead isn't spread so thin that its columns would have only a line or two each.
  columns_filled = lines.size / 5 + if story.picture_shape is none { 1 } else { 3 }
  Galley {
    story,
    headline: Look { role: :headline, font, size, align },
    headline_spacing: spacing_for(font.reach(spell(story.headline)), size, font.is_capitals),
    subheading: Look { role: :subheading, font: period.subheading, size: subheading_size, align },
    caption: Look { role: :caption, font: caption_font, size: text_size * 9 / 10, align },
    lines,
    least_span: min(style.least_span(story.dials, rank), columns_filled),
    picture_width: if rank == 0 { 1000 } else { 560 },
  }
}

fn set_text(story: Manuscript, look: Look, frame: Frame) -> List<TextLine> {
  claim words_set(result) == story.paragraphs.flat_map(words => words)
  claim every line in result { line.look.role == look.role }

  var lines = List<TextLine>()
  for paragraph in story.paragraphs {
    indent = if lines.is_empty() { 0 } else { look.size }
    lines += set_paragraph(paragraph, look, frame, indent)
  }

  lines
}

fn set_paragraph(words: [Word], look: Look, frame: Frame, indent: Int) -> List<TextLine> {
  claim words_set(result) == words
  claim every line in result { line.look.role == look.role }

  // A line may run over by a fortieth and be squeezed, which saves many a gaping one.
  width = look.measure_of(frame.width_of(1)) * 41 / 40
  wrapped = wrap(words, width, indent: look.measure_of(indent))
  var lines = List<TextLine>()
  for i, line in wrapped {
    invariant words_set(lines) == words_in(wrapped[..i])

    align = if i + 1 == wrapped.size and look.align == :justified { :left } else { look.align }
    lines.push(TextLine {
      words: line.words,
      look: Look { ..look, align },
      indent: if i == 0 { indent } else { 0 },
    })
  }

  lines
}
