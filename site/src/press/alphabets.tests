// Cyrillic, Greek and Vietnamese headlines, held against the font files that they're drawn from.
import unicode
import ../sample
import ./edition { check, sample_with }
import ./faces { Face }
import ./paper { Dials, Era, Heading, Paper }
import ./printing { PrintedLine }
import ./words { spell }

const slab_file: [u8] = embed "../../fonts/slab.ttf"
const poster_file: [u8] = embed "../../fonts/poster.ttf"

// The other faces are the reader's own Times or Arial.
fn file_of(face: Face) -> [u8]? {
  match face.family {
    "slab" => slab_file
    "poster" => poster_file
    else => none
  }
}

fn number_at(bytes: [u8], at: Int) -> Int { bytes.be32(at) else panic("the font is cut short") }

// fonts/truetype.py writes a group of 12 bytes for each character, after a heading of 28.
fn has_letter(file: [u8], char: Char) -> Bool {
  start = number_at(file, (file.find_bytes("cmap") else panic("there's no cmap")) + 8)
  for group in 0..number_at(file, start + 24) {
    if number_at(file, start + 28 + 12 * group) == Int(char) { return true }
  }

  false
}

// Every Times and Arial has these, even Liberation 1, which has the fewest.
fn is_everywhere(char: Char) -> Bool {
  char is ' '..='\u{17f}' | '\u{384}'..='\u{3ce}' | '\u{400}'..='\u{45f}' | 'Ґ' | 'ґ' | '„' | '№'
}

// The browser needn't take any of the line's letters from another font, of another weight or
// height.
fn check_one_font(line: PrintedLine) {
  (font, text) = (line.look.font, spell(line.words))
  for char in unicode.nfc(if font.is_capitals { unicode.upper(text) } else { text }).chars {
    expect if file_of(font.face) is some(file) {
      has_letter(file, char)
    } else {
      is_everywhere(char)
    }
  }
}

fn headline_in(paper: Paper, rank: Size) -> List<PrintedLine> {
  check(paper).articles[rank].pieces[0].lines.filter(line => line.look.role == :headline)
}

test "a Russian headline in 1888 is in the same font as the others" {
  lines = headline_in(sample_with(3, "Наши гости тут", Dials { era: :victorian }), 3)
  for line in lines { check_one_font(line) }
  expect lines[0].look.font.face == :slab
}

test "a loud lead in Russian, Greek or Vietnamese is all in one font" {
  set_time_limit(120s)
  headline: Heading =
    each("Дедушке девяносто Йошкар Ёлка Йод", "Η Γιαγιά Γίνεται Ενενήντα", "Mừng Thọ Bà Nội")
  for line in headline_in(sample_with(0, headline, Dials { era: each(Era.all), loudness: 9 }), 0) {
    check_one_font(line)
  }
}

// In DejaVu's bold faces, Й is 928 thousandths tall and Д is 157 deep.
test "the lines of a loud Russian lead are clear of each other and of the subheading" {
  paper = sample_with(0, "Дедушке девяносто Йошкар Ёлка Йод", Dials { loudness: 9 })
  [first, second, under, ..] = check(paper).articles[0].pieces[0].lines else panic("too few lines")
  expect (second.look.role, under.look.role) == (:headline, :subheading)
  expect 1000 * (second.y - first.y) > (928 + 157) * first.look.size
  expect 1000 * (under.y - second.y) > 157 * second.look.size + 700 * under.look.size
}
