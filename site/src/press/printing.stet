// Gives lines their exact places and widths, ready to draw.
import ./faces { Font, em }
import ./lines { Line, words_in }
import ./style { Align }
import ./words { Word, width_of }

// A `notice` is anything that the press wrote itself, such as "Continued on page 2". The last three
// are a greeting's.
pub type Role =
  | headline
  | subheading
  | caption
  | byline
  | text
  | notice
  | title
  | message
  | signature

pub data Look { role: Role, font: Font, size: Int, align: Align = :center }

// `y` is the baseline. `word_spacing` is added to each space, in thousandths of the type's size.
pub data PrintedLine {
  words: List<Word>,
  look: Look,
  x: Int,
  y: Int,
  width: Int,
  word_spacing: Int,
}

pub spec fn words_printed(lines: [PrintedLine]) -> [Word] { lines.flat_map(line => line.words) }

// A line that would need wider spaces than this to be justified is left short.
const widest_spacing = 1400

// A length on the sheet, in the units that this look's words are measured in.
pub fn Look.measure_of(self, width: Int) -> Int { width * em / @size }

// The distance between the lines of a subheading, a caption or any part of a greeting. A headline
// has its own spacing.
pub fn leading_of(look: Look) -> Int { look.size * 6 / 5 }

pub fn print_line(words: [Word], look: Look, x: Int, y: Int, room: Int) -> PrintedLine {
  claim result.words == words and result.look == look

  natural = width_of(words) * look.size / em
  var width = min(natural + give(look, natural), room), word_spacing = 0
  if look.align == :justified
      and spacing_to_fill(words, look.measure_of(room - width)) is some(it) {
    (width, word_spacing) = (room, it)
  }

  inset = match look.align {
    :left | :justified => 0
    :center => (room - width) / 2
    :right => room - width
  }

  PrintedLine { words, look, x: x + inset, y, width, word_spacing }
}

// How much wider than their natural width a line's letters may be drawn without its showing.
fn give(look: Look, natural: Int) -> Int {
  if look.align == :justified { natural / 25 } else { 0 }
}

fn spacing_to_fill(words: [Word], slack: Int) -> Int? {
  spaces = words.count(word => word.gap > 0) - 1
  if spaces < 1 or slack > spaces * widest_spacing { return none }
  slack / spaces
}

// Prints lines one below another, with the first baseline at `y`.
pub fn print_lines(
  lines: [Line],
  look: Look,
  x: Int,
  y: Int,
  room: Int,
  leading: Int,
) -> List<PrintedLine> {
  claim words_printed(result) == words_in(lines)
  claim every line in result { line.look == look }

  var printed = List<PrintedLine>()
  for i, line in lines {
    printed.push(print_line(line.words, look, x, y + i * leading, room))
  }

  printed
}
