// Chooses the type of each story's headline. This comes before the size of the text, since a louder
// page has smaller text, and a headline that went by that would shrink as the dial went up.
import ./faces { Font, em }
import ./frame { Frame, page_width }
import ./headlines { Wish, in_order_of_rank, least_widths, size_to_fill }
import ./manuscript { HeadlineType, measure_headline, widest_heading_word }
import ./paper { Columns, Dials, Era, Story }
import ./style
import ./words { width_of }

// A new paper begins here.
pub const usual_stop = 6

// About the size that a paper's text would be at the dial's first stop, and at its usual one.
pub data Gauge { quiet: Int, usual: Int }

// The stories come in order of importance.
pub fn headline_types(stories: [Story], dials: Dials, gauge: Gauge) -> List<HeadlineType> {
  claim result.size == stories.size
  claim every lesser in 0..result.size {
    every greater in 0..lesser { result[lesser].size <= result[greater].size }
  }

  // Nor does a lesser headline look the larger by being in a face with taller letters.
  claim every lesser in 0..result.size {
    every greater in 0..lesser { capitals_of(result[lesser]) <= capitals_of(result[greater]) }
  }

  // Each story has the face and the capitals that its own dials ask for, whatever the others' are.
  claim every rank, story in stories {
    result[rank].font == style.headline_font(story.dials_under(dials), rank).suiting(story.headline)
  }

  // It has the size that it asks for, unless any more would break the rule about rank.
  claim every rank, story in stories {
    wished = wished_size(story, rank, dials, gauge)
    result[rank].size == wished or (result[rank].size < wished and is_held_down(result, rank))
  }

  // Of two stories at one stop, the lesser isn't given a face with taller capitals. So if it's next
  // in rank, it's only held down to the other's size.
  claim every lesser in 0..result.size {
    every greater in 0..lesser {
      stories[lesser].dials_under(dials) != stories[greater].dials_under(dials)
        or result[lesser].font.face.capital_height <= result[greater].font.face.capital_height
    }
  }

  claim every rank in 1..stories.size {
    stories[rank].dials_under(dials) != stories[rank - 1].dials_under(dials)
      or result[rank].size
        == min(wished_size(stories[rank], rank, dials, gauge), result[rank - 1].size)
  }

  fonts = List.filled_by(
    stories.size,
    rank => style.headline_font(stories[rank].dials_under(dials), rank)
      .suiting(stories[rank].headline),
  )
  sizes = in_order_of_rank(List.filled_by(stories.size, rank => Wish {
    size: wished_size(stories[rank], rank, dials, gauge),
    face: fonts[rank].face,
  }))

  List.filled_by(stories.size, rank => HeadlineType { font: fonts[rank], size: sizes[rank] })
}

spec fn capitals_of(it: HeadlineType) -> Int { it.size * it.font.face.capital_height }

// If this headline were any larger, it would be larger than the one above or have taller capitals.
pub spec fn is_held_down(types: [HeadlineType], rank: Int) -> Bool {
  0 < rank < types.size
    and (types[rank].size == types[rank - 1].size
      or (types[rank].size + 1) * types[rank].font.face.capital_height
        > capitals_of(types[rank - 1]))
}

fn wished_size(story: Story, rank: Int, dials: Dials, gauge: Gauge) -> Size {
  sizes = sizes_by_stop(story.headline, rank, dials.era, dials.columns, gauge)
  sizes[story.dials_under(dials).loudness - 1]
}

// The size that a headline asks for at each stop of the dial. Filling its lines takes it above or
// below a stop's aim, so each stop keeps under the next, and the loudest gives up nothing.
fn sizes_by_stop(headline: Str, rank: Int, era: Era, columns: Columns, gauge: Gauge) -> List<Size> {
  claim result.size == 11
  claim every high in 0..11 {
    every low in 0..high { result[low] <= result[high] }
  }

  // Most stops have the font of the next, so the headline is only measured two or three times.
  var sizes = List<Size>(), last: Extent? = none
  for loudness in reverse 1..=11 {
    dials = Dials { columns, era, loudness }
    font = style.headline_font(dials, rank)
    extent = if last is some(it) and it.font == font { copy it } else { Extent(headline, font) }
    size = fitted_size(extent, rank, dials, gauge)
    sizes.insert(0, min(size, sizes.first() else size))
    last = extent
  }

  sizes
}

// How wide a headline is when it's given this font.
data Extent { font: Font, width: Int, widest_word: Int, least_widths: List<Int> }

fn Extent.new(headline: Str, font: Font) -> Extent {
  words = measure_headline(headline, font.suiting(headline))
  Extent {
    font,
    width: width_of(words),
    widest_word: words.map(word => word.width).max() else 0,
    least_widths: least_widths(words),
  }
}

// About the type that a headline would have on a page with text of this size.
pub fn rough_type(headline: Str, rank: Int, dials: Dials, text_size: Int) -> HeadlineType {
  font = style.headline_font(dials, rank)
  gauge = Gauge { quiet: text_size, usual: text_size }
  HeadlineType {
    font: font.suiting(headline),
    size: fitted_size(Extent(headline, font), rank, dials, gauge),
  }
}

// A headline is sized for the narrowest block in which it would take about two lines. A very
// long word gets a wider block, or it would shrink this headline and the lesser ones for nothing.
fn fitted_size(extent: Extent, rank: Int, dials: Dials, gauge: Gauge) -> Size {
  text_size = if dials.loudness < usual_stop { gauge.quiet } else { gauge.usual }
  frame = Frame { columns: dials.columns, text_size }
  target = style.headline_target(dials, rank, text_size)
  (width, widest_word) = (extent.width * target / em, extent.widest_word)
  long_word = if widest_word > widest_heading_word { widest_word } else { 0 }
  wanted = max((5 * width).ceil_div(12), long_word * target / em)
  var span = style.least_span(dials, rank)
  while span < frame.columns and frame.width_of(span) < wanted { span += 1 }

  // It stays an eighth over the text, which leaves room for one below in a face with taller
  // capitals.
  least = min((gauge.quiet * 9).ceil_div(8), page_width * em / max(widest_word, 1))
  max(size_to_fill(extent.least_widths, frame.width_of(span), target), least)
}
