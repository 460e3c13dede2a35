// Cyrillic, Greek and Vietnamese headlines, held against the font files that they're drawn from.
import unicode
import ../sample
import ../testing/checks { check }
import ../testing/checks/sizes { headline_lines }
import ../testing/papers { sample_with }
import ./faces { Face, Font, Reach }
import ./headlines { Gauge, headline_types }
import ./paper { Dials, Era, Greeting, Heading, Paper, Story }
import ./printing { PrintedLine }
import ./words { spell }

const slab_file: [u8] = embed "../../fonts/slab.ttf"
const poster_file: [u8] = embed "../../fonts/poster.ttf"
const serif_file: [u8] = embed "../../fonts/spare_serif.ttf"
const serif_bold_file: [u8] = embed "../../fonts/spare_serif_bold.ttf"
const serif_bold_italic_file: [u8] = embed "../../fonts/spare_serif_bold_italic.ttf"
const sans_bold_file: [u8] = embed "../../fonts/spare_sans_bold.ttf"
const sans_bold_italic_file: [u8] = embed "../../fonts/spare_sans_bold_italic.ttf"

// The other faces are the reader's own Times or Arial.
fn file_of(face: Face) -> [u8]? {
  match face {
    :slab => slab_file
    :poster => poster_file
    :spare_serif => serif_file
    :spare_serif_bold => serif_bold_file
    :spare_serif_bold_italic => serif_bold_italic_file
    :spare_sans_bold => sans_bold_file
    :spare_sans_bold_italic => sans_bold_italic_file
    else => none
  }
}

fn number_at(bytes: [u8], at: Int) -> Int { bytes.be32(at) else panic("the font is cut short") }

fn table_of(file: [u8], tag: Str) -> [u8] {
  file[number_at(file, (file.find_bytes(tag) else panic("a table is missing")) + 8)..]
}

fn signed_at(bytes: [u8], at: Int) -> Int {
  number_at(bytes, at) / 65536 - if bytes[at] > 127 { 65536 } else { 0 }
}

// How far a letter's outline goes above and below the baseline, or none if the font lacks it.
// fonts/truetype.py writes a group of 12 bytes for each character, after a heading of 28.
fn reach_in(file: [u8], char: Char) -> Reach? {
  (cmap, unit) = (table_of(file, "cmap"), signed_at(table_of(file, "head"), 18))
  for at in 28..28 + 12 * number_at(cmap, 24) by 12 {
    if number_at(cmap, at) != Int(char) { continue }
    start = number_at(table_of(file, "loca"), 4 * number_at(cmap, at + 8))
    outline = table_of(file, "glyf")[start..]
    (top, foot) = (signed_at(outline, 8), signed_at(outline, 4))
    return Reach { height: max(1000 * top / unit, 0), depth: max(-1000 * foot / unit, 0) }
  }

  none
}

// Every Times and Arial has these, even Liberation 1, which has the fewest.
fn is_everywhere(char: Char) -> Bool {
  char is ' '..='\u{17f}' | '\u{384}'..='\u{3ce}' | '\u{400}'..='\u{45f}'
    or "ҐґỲỳ„№".contains("{char}")
}

// The browser needn't take any of the line's letters from another font, of another weight or
// height.
fn check_one_font(line: PrintedLine) {
  (font, text) = (line.look.font, spell(line.words))
  for char in unicode.nfc(if font.is_capitals { unicode.upper(text) } else { text }).chars {
    expect if file_of(font.face) is some(file) {
      reach_in(file, char) is not none
    } else {
      is_everywhere(char)
    }
  }
}

test "a Russian headline in 1888 is in the same font as the others" {
  lines = headline_lines(check(sample_with(3, "Наши гости тут", Dials { era: :victorian })), 3)
  for line in lines { check_one_font(line) }
  expect lines[0].look.font.face == :slab
}

test "a loud lead in Russian, Greek or Vietnamese is all in one font" {
  set_time_limit(120s)
  headline: Heading =
    each("Дедушке девяносто Йошкар Ёлка Йод", "Η Γιαγιά Γίνεται Ενενήντα", "Mừng Thọ Bà Nội")
  edition = check(sample_with(0, headline, Dials { era: each(Era.all), loudness: 9 }))
  for line in headline_lines(edition, 0) { check_one_font(line) }
}

// In DejaVu's bold faces, Й is 928 thousandths tall and Д is 157 deep.
test "the lines of a loud Russian lead are clear of each other and of the subheading" {
  paper = sample_with(0, "Дедушке девяносто Йошкар Ёлка Йод", Dials { loudness: 9 })
  [first, second, under, ..] = check(paper).articles[0].pieces[0].lines else panic("too few lines")
  expect (second.look.role, under.look.role) == (:headline, :subheading)
  expect 1000 * (second.y - first.y) > (928 + 157) * first.look.size
  expect 1000 * (under.y - second.y) > 157 * second.look.size + 700 * under.look.size
}

// The small letters and capitals of today's Greek and Vietnamese, and of Cyrillic as far as Abkhaz.
fn all_letters() -> List<Text> {
  var letters: List<Text> = ["Ơ", "ơ", "Ư", "ư", "Đ", "đ", "Ă", "ă", "№", "„", "ʼ", "₫", "а\u{301}"]
  for (first, last) in [(0x386, 0x3ce), (0x400, 0x45f), (0x48a, 0x525), (0x1ea0, 0x1ef9)] {
    for code in first..=last {
      if code is not 0x38b | 0x38d | 0x3a2 { letters.push("{Char(code)}") }
    }
  }

  // Some keyboards type an accent as a character of its own.
  letters + letters.map(letter => unicode.nfd(letter))
}

// A letter in one of the page's own fonts is given room for its outline, and H is as tall as it's
// taken to be.
fn check_letter(letter: Str, font: Font) {
  reach = font.reach(letter)
  for char in unicode.nfc(if font.is_capitals { unicode.upper(letter) } else { letter }).chars {
    file = file_of(font.face) else {
      expect is_everywhere(char)
      continue
    }

    expect reach_in(file, char) is some(it)
      and it.height <= reach.height
      and it.depth <= reach.depth
    expect reach_in(file, 'H') is some(it) and (it.height - font.face.capital_height).abs() <= 1
  }
}

test "any letter of the three alphabets is in the font that its headline gets, and has room" {
  set_time_limit(120s)
  dials = Dials { era: each(Era.all), loudness: each(1, 11) }
  for letter in all_letters() {
    // The third story has its period's other face.
    stories = List.filled_by(3, id => Story { id, headline: letter })
    for it in headline_types(stories, dials, Gauge { quiet: 30, usual: 30 }) {
      check_letter(letter, it.font)
      expect it.font.reach("Д").depth > 100 and it.font.reach("Й").height > 800
    }
  }
}

test "a greeting's title is all in one font too" {
  greeting = Greeting { id: 1, title: each("Chúc Mừng", "Құттықтаймыз") }
  edition = check(Paper { greetings: [greeting], dials: Dials { era: each(Era.all) } })
  for line in edition.greetings[0].contents.lines { check_one_font(line) }
}
