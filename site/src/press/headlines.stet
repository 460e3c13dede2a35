// Chooses the type of each story's headline. Its font is the period's. It wishes for a size near
// the dial's target that fills its lines, and gets that unless the rule about rank holds it down.
import ./faces { Face, Font, em }
import ./frame { Frame, page_width }
import ./lines { balance, widest }
import ./manuscript { HeadlineType, measure_headline, widest_heading_word }
import ./paper { Columns, Dials, Era, Story }
import ./style
import ./words { Word, width_of }

// A new paper begins here.
pub const usual_stop = Dials {}.loudness

// About the size that a paper's text would be at the dial's first stop, and at its usual one.
pub data Gauge { quiet: Int, usual: Int }

fn Gauge.at(self, stop: Int) -> Int {
  if stop < usual_stop { @quiet } else { @usual }
}

// The stories come in order of importance.
pub fn headline_types(stories: [Story], dials: Dials, gauge: Gauge) -> List<HeadlineType> {
  claim result.size == stories.size
  claim every lesser in 0..result.size {
    every greater in 0..lesser { result[lesser].size <= result[greater].size }
  }

  // Nor does a lesser headline look the larger by being in a face with taller letters.
  claim every lesser in 0..result.size {
    every greater in 0..lesser { capitals_of(result[lesser]) <= capitals_of(result[greater]) }
  }

  // Each story has the face and the capitals that its own dials ask for, whatever the others' are.
  claim every rank, story in stories {
    result[rank].font == style.headline_font(story.dials_under(dials), rank).suiting(story.headline)
  }

  // It has the size that it asks for, unless any more would break the rule about rank.
  claim every rank, story in stories {
    wished = wished_size(story, rank, dials, gauge)
    result[rank].size == wished or (result[rank].size < wished and is_held_down(result, rank))
  }

  // Of two stories at one stop, the lesser isn't given a face with taller capitals. So if it's next
  // in rank, it's only held down to the other's size.
  claim every lesser in 0..result.size {
    every greater in 0..lesser {
      stories[lesser].dials_under(dials) != stories[greater].dials_under(dials)
        or result[lesser].font.face.capital_height <= result[greater].font.face.capital_height
    }
  }

  claim every rank in 1..stories.size {
    stories[rank].dials_under(dials) != stories[rank - 1].dials_under(dials)
      or result[rank].size
        == min(wished_size(stories[rank], rank, dials, gauge), result[rank - 1].size)
  }

  fonts = List.filled_by(
    stories.size,
    rank => style.headline_font(stories[rank].dials_under(dials), rank)
      .suiting(stories[rank].headline),
  )
  sizes = in_order_of_rank(List.filled_by(stories.size, rank => Wish {
    size: wished_size(stories[rank], rank, dials, gauge),
    face: fonts[rank].face,
  }))

  List.filled_by(stories.size, rank => HeadlineType { font: fonts[rank], size: sizes[rank] })
}

spec fn capitals_of(it: HeadlineType) -> Int { it.size * it.font.face.capital_height }

// If this headline were any larger, it would be larger than the one above or have taller capitals.
pub spec fn is_held_down(types: [HeadlineType], rank: Int) -> Bool {
  0 < rank < types.size
    and (types[rank].size == types[rank - 1].size
      or (types[rank].size + 1) * types[rank].font.face.capital_height
        > capitals_of(types[rank - 1]))
}

data Wish { size: Size, face: Face }

// Each headline gets the size that it asks for, unless a more important one would then be smaller,
// or have shorter capitals. If so, it shrinks no more than it has to.
fn in_order_of_rank(wishes: [Wish]) -> List<Int> {
  claim result.size == wishes.size
  claim every lesser in 0..result.size {
    every greater in 0..lesser { result[lesser] <= result[greater] }
  }

  claim every lesser in 0..result.size {
    every greater in 0..lesser {
      result[lesser] * wishes[lesser].face.capital_height
        <= result[greater] * wishes[greater].face.capital_height
    }
  }

  claim every rank in 0..result.size { result[rank] <= wishes[rank].size }
  claim every rank in 0..result.size {
    result[rank] == wishes[rank].size
      or (rank > 0 and result[rank] == result[rank - 1])
      or (rank > 0
        and (result[rank] + 1) * wishes[rank].face.capital_height
          > result[rank - 1] * wishes[rank - 1].face.capital_height)
  }

  var sizes = List<Int>()
  for rank, wish in wishes {
    var size = wish.size
    if sizes.last() is some(above) {
      as_tall = above * wishes[rank - 1].face.capital_height / wish.face.capital_height
      size = min(size, min(above, as_tall))
    }

    sizes.push(size)
  }

  sizes
}

fn wished_size(story: Story, rank: Int, dials: Dials, gauge: Gauge) -> Size {
  sizes = sizes_by_stop(story.headline, rank, dials.era, dials.columns, gauge)
  sizes[story.dials_under(dials).loudness - 1]
}

// The size that a headline asks for at each stop of the dial. Filling its lines takes it above or
// below a stop's aim, so each stop keeps under the next, and the loudest gives up nothing.
fn sizes_by_stop(headline: Str, rank: Int, era: Era, columns: Columns, gauge: Gauge) -> List<Size> {
  claim result.size == 11
  claim every high in 0..11 {
    every low in 0..high { result[low] <= result[high] }
  }

  // Most stops have the font of the next, so the headline is only measured two or three times.
  var sizes = List<Size>(), last: Extent? = none
  for loudness in reverse 1..=11 {
    dials = Dials { columns, era, loudness }
    font = style.headline_font(dials, rank)
    extent = if last is some(it) and it.font == font { copy it } else { Extent(headline, font) }
    size =
      max(fitted_size(extent, rank, dials, gauge.at(loudness)), least_size(extent, gauge.quiet))
    sizes.insert(0, min(size, sizes.first() else size))
    last = extent
  }

  sizes
}

// How wide a headline is when it's given this font.
data Extent { font: Font, width: Int, widest_word: Int, least_widths: List<Int> }

fn Extent.new(headline: Str, font: Font) -> Extent {
  words = measure_headline(headline, font.suiting(headline))
  Extent {
    font,
    width: width_of(words),
    widest_word: words.map(word => word.width).max() else 0,
    least_widths: least_widths(words),
  }
}

// A headline is sized for the narrowest block in which it would take about two lines. A very
// long word gets a wider block, or it would shrink this headline and the lesser ones for nothing.
fn fitted_size(extent: Extent, rank: Int, dials: Dials, text_size: Int) -> Size {
  frame = Frame { columns: dials.columns, text_size }
  target = headline_target(dials, rank, text_size)
  (width, widest_word) = (extent.width * target / em, extent.widest_word)
  long_word = if widest_word > widest_heading_word { widest_word } else { 0 }
  wanted = max((5 * width).ceil_div(12), long_word * target / em)
  var span = style.least_span(dials, rank)
  while span < frame.columns and frame.width_of(span) < wanted { span += 1 }
  size_to_fill(extent.least_widths, frame.width_of(span), target)
}

// A headline stays an eighth over the text, which leaves room for one below in a face with taller
// capitals. It's only smaller if its widest word would run off the page.
fn least_size(extent: Extent, text_size: Int) -> Size {
  min((text_size * 9).ceil_div(8), page_width * em / max(extent.widest_word, 1))
}

// About the type that a headline would have beside text of this size. It takes no account of the
// dial's other stops, or of the headlines above.
pub fn rough_type(headline: Str, rank: Int, dials: Dials, text_size: Int) -> HeadlineType {
  font = style.headline_font(dials, rank)
  extent = Extent(headline, font)
  HeadlineType {
    font: font.suiting(headline),
    size: max(fitted_size(extent, rank, dials, text_size), least_size(extent, text_size)),
  }
}

// The size that a headline aims for, before it's fitted to its columns.
pub fn headline_target(dials: Dials, rank: Int, text_size: Int) -> Int {
  lead = lead_size(dials.loudness)
  least = min(text_size * 5 / 4 + dials.loudness * 3 / 2, lead)
  if rank == 0 { lead } else { least + (lead - least) * 2 / (3 * rank + 4) }
}

// Each step of the dial is about a sixth larger than the one before.
fn lead_size(loudness: Int) -> Int {
  [68, 78, 90, 104, 120, 140, 168, 200, 240, 285, 340][loudness - 1]
}

pub const most_lines = 3

// A headline's size, times its count of lines, is no more than this.
const tallest = 780

// The least widths at which the words go in one, two and three lines. There are none for no words.
fn least_widths(words: [Word]) -> List<Int> {
  if words.is_empty() { [] } else { List.filled_by(most_lines, i => narrowest(words, i + 1)) }
}

// The size near `target` at which words with these least widths fill a width best.
fn size_to_fill(widths: [Int], width: Int, target: Int) -> Int {
  var sizes = List<Int>()
  for i, least in widths {
    sizes.push(min(width * em / max(least, 1), tallest / (i + 1)))
  }

  nearest = sizes.min_by(size => 1000 * max(size, target) / max(min(size, target), 1)) else target
  nearest.clamp(1, target * 6 / 5)
}

// The least width at which the words go in `count` lines.
fn narrowest(words: [Word], count: Int) -> Int {
  var low = 0, high = width_of(words)
  while low < high {
    middle = (low + high) / 2
    lines = balance(words, middle)
    if lines.size <= count and widest(lines) <= middle { high = middle } else { low = middle + 1 }
  }

  low
}
