// The typefaces, and how large text is in each. The page is laid out from these tables and not by
// asking the browser, so the same news gives the same page everywhere.
import unicode

// Lengths are in thousandths of the type's size.
pub const em = 1000

// `capital_height` is that of the letter H. At one size, it differs from face to face.
pub table Face            | family: Literal | is_bold: Bool | is_italic: Bool | capital_height: Int {
  serif                   | "roman"         | false         | false           | 655
  serif_italic            | "roman"         | false         | true            | 655
  serif_bold              | "roman"         | true          | false           | 655
  serif_bold_italic       | "roman"         | true          | true            | 655
  sans                    | "gothic"        | false         | false           | 688
  sans_bold               | "gothic"        | true          | false           | 688
  sans_bold_italic        | "gothic"        | true          | true            | 688
  slab                    | "slab"          | false         | false           | 729
  poster                  | "poster"        | false         | false           | 729
  blackletter             | "blackletter"   | false         | false           | 773
  spare_serif             | "spare-roman"   | false         | false           | 655
  spare_serif_bold        | "spare-roman"   | true          | false           | 655
  spare_serif_bold_italic | "spare-roman"   | true          | true            | 655
  spare_sans_bold         | "spare-gothic"  | true          | false           | 688
  spare_sans_bold_italic  | "spare-gothic"  | true          | true            | 688
}

// A reader's Times or Arial may lack Vietnamese and the rarer Cyrillic. The spare faces have those,
// come with the page, and were cut to the same weight and height.
table spare_for(face: Face) -> Face {
  :serif             => :spare_serif
  :serif_bold        => :spare_serif_bold
  :serif_bold_italic => :spare_serif_bold_italic
  :sans_bold         => :spare_sans_bold
  :sans_bold_italic  => :spare_sans_bold_italic
  else               => face
}

// A face as it's used. A `stretch` under 100 percent condenses it.
pub data Font { face: Face, stretch: Int = 100, is_capitals: Bool = false }

// fonts/make.py writes this. The first row has character codes, and each face has a row after it,
// with -1 for a letter that it lacks.
const widths_file: [u8] = embed "widths.txt"
const width_rows: List<List<Int>> = read_rows(widths_file.utf8_lossy())

// Each face has a row of heights and a row of depths, for those same characters.
const reaches_file: [u8] = embed "reaches.txt"
const reach_rows: List<List<Int>> = read_rows(reaches_file.utf8_lossy())

// A browser may take rarer letters from any font. These are their codes, and then the greatest
// heights and depths that they have in any of the fonts that were measured.
const borrowed_file: [u8] = embed "borrowed.txt"
const borrowed_rows: List<List<Int>> = read_rows(borrowed_file.utf8_lossy())

fn position_in(codes: [Int], char: Char) -> Size? {
  at = codes.partition_point(code => code < Int(char))
  if codes.get(at) == Int(char) { at } else { none }
}

fn position_of(char: Char, face: Face) -> Size? {
  at = try position_in(width_rows[0], char)
  if width_rows[Int(face) + 1][at] < 0 { none } else { at }
}

fn read_rows(text: Str) -> List<List<Int>> {
  text.lines().map(line => line.words().list().filter_map(number => number.to_int()))
}

fn Font.shown(self, text: Str) -> Text {
  if @is_capitals { unicode.upper(text) } else { Text(text) }
}

// The font to set all of a heading in, so that none of its letters has to come from another.
pub fn Font.suiting(self, text: Str) -> Font {
  claim result == Font { ..self, face: result.face }
  claim result.face.capital_height == @face.capital_height
  claim (result.face.is_bold, result.face.is_italic) == (@face.is_bold, @face.is_italic)

  spare = spare_for(@face)
  for char in unicode.nfc(@shown(text)).chars {
    if position_of(char, @face) is none and position_of(char, spare) is not none {
      return Font { ..self, face: spare }
    }
  }

  self
}

pub fn Font.width(self, text: Str) -> Int {
  var total = 0
  for letter in unicode.graphemes(@shown(text)) { total += letter_width(@face, letter) }
  total * @stretch / 100
}

pub fn Font.space(self) -> Int { @width(" ") }

// This is for an emoji, or a Chinese character.
const wide_letter = 1050

// An emoji may be made of several characters, and is drawn as one.
fn letter_width(face: Face, letter: Str) -> Int {
  if letter.size > 1 and unicode.display_width(letter) == 2 { return wide_letter }

  var total = 0
  for char in letter.chars { total += char_width(face, char) }
  total
}

fn char_width(face: Face, char: Char) -> Int {
  // A soft hyphen only shows where a browser breaks a line at it, and here it never does.
  if char == '\u{ad}' { return 0 }

  if position_of(char, face) is some(at) { return width_rows[Int(face) + 1][at] }

  // Other scripts get an estimate, and each line is drawn at exactly the width that was estimated.
  match unicode.char_width(char) {
    0 => 0
    1 => if unicode.is_upper(char) { 700 } else { 540 }
    else => wide_letter
  }
}

// How far ink goes above the baseline, and how far below it.
pub data Reach { height: Size = 0, depth: Size = 0 }

pub fn Font.reach(self, text: Str) -> Reach {
  var most = Reach {}
  for letter in unicode.graphemes(unicode.nfc(@shown(text))) {
    reach = letter_reach(@face, letter.chars.list())
    most = Reach { height: max(most.height, reach.height), depth: max(most.depth, reach.depth) }
  }

  most
}

// These are estimates, for what isn't in the tables.
const emoji_reach = Reach { height: 950, depth: 250 }
const accented_reach = Reach { height: 1150, depth: 290 }

fn letter_reach(face: Face, chars: [Char]) -> Reach {
  if chars.all(unicode.is_default_ignorable) { return Reach {} }
  if chars is [char] and char_reach(face, char) is some(reach) { return reach }

  match unicode.script(chars[0]) {
    :latin | :greek | :cyrillic | :inherited => accented_reach
    :common => emoji_reach
    else => Reach { height: face.capital_height }
  }
}

fn char_reach(face: Face, char: Char) -> Reach? {
  if position_of(char, face) is some(at) {
    return Reach { height: reach_rows[2 * Int(face)][at], depth: reach_rows[2 * Int(face) + 1][at] }
  }

  at = try position_in(borrowed_rows[0], char)
  Reach { height: borrowed_rows[1][at], depth: borrowed_rows[2][at] }
}
