// What a greeting's box and an invented filler's have in common: their margins, and parts of text
// that are set one below another.
import ./frame { Frame }
import ./lines { balance }
import ./printing { Look, PrintedLine, Role, leading_of, print_lines, words_printed }
import ./typed { reading }
import ./words { Word, measure, spelling }

// A box's border begins a third of a row down its space.
pub fn border_top(frame: Frame) -> Int { frame.leading() / 3 }

// The margin inside the border.
pub fn inset(frame: Frame) -> Int { frame.text_size * 3 / 4 }

pub fn top_inset(frame: Frame) -> Int { border_top(frame) + inset(frame) }

pub fn inner_width(frame: Frame, width: Int) -> Int { width - 2 * inset(frame) }

// A title, a paragraph or a signature.
pub data Part { words: List<Word>, look: Look }

pub fn part_of(text: Str, look: Look, width: Int) -> Part {
  claim spelling(result.words) == reading(text) and result.look == look

  Part { words: measure(text, look.font, look.measure_of(width)), look }
}

// A greeting is spaced as the stories are. What's invented is a little tighter, which gets more of
// a blurb into a small hole.
fn Part.leading(self) -> Int {
  if @look.role == :notice { @look.size * 23 / 20 } else { leading_of(@look) }
}

fn Part.space_under(self) -> Int {
  if @words.is_empty() { 0 } else { @look.size / 5 }
}

pub fn depth_of(parts: [Part], width: Int) -> Int {
  parts.sum(part => {
    lines = balance(part.words, part.look.measure_of(width))
    lines.size * part.leading() + part.space_under()
  })
}

pub spec fn words_set_as(role: Role, parts: [Part]) -> [Word] {
  parts.filter(part => part.look.role == role).flat_map(part => part.words)
}

pub spec fn words_printed_as(role: Role, lines: [PrintedLine]) -> [Word] {
  words_printed(lines.filter(line => line.look.role == role))
}

pub fn print_parts(parts: [Part], x: Int, top: Int, width: Int) -> List<PrintedLine> {
  claim words_printed(result) == parts.flat_map(part => part.words)
  claim every role: Role { words_printed_as(role, result) == words_set_as(role, parts) }
  claim every line in result {
    any part in parts { line.look == part.look }
  }

  var printed = List<PrintedLine>(), y = top
  for part in parts {
    (look, lines) = (part.look, balance(part.words, part.look.measure_of(width)))
    printed += print_lines(lines, look, x, y + look.size, width, part.leading())
    y += lines.size * part.leading() + part.space_under()
  }

  printed
}
