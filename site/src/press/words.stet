// Text as a list of measured words, which is what the rest of the press works with.
import unicode
import ./faces { Font, em }
import ./typed { reading, split }

// `gap` is the space that follows. It's 0 only where a very long word goes on in the next part.
pub data Word { text: Text, width: Int, gap: Int }

// The characters that these words put on the page.
pub spec fn spelling(words: [Word]) -> [Int] {
  words.flat_map(word => if word.gap > 0 {
    utf8_chars(word.text) + [32]
  } else {
    utf8_chars(word.text)
  })
}

// The word goes on in the next part, and has no hyphen here to tell a reader so.
pub fn Word.is_cut_short(self) -> Bool { @gap == 0 and not ends_at_joint(@text) }

fn ends_at_joint(text: Str) -> Bool { ["-", "–", "—", "/"].any(joint => text.ends_with(joint)) }

// A word that's wider than `widest`, such as a web address, is cut into parts that aren't. It's cut
// after each hyphen, dash or slash, and between letters only if that isn't enough and it has more
// characters than `longest_uncut`.
pub fn measure(text: Str, font: Font, widest: Int, longest_uncut: Int = 0) -> List<Word> {
  claim spelling(result) == reading(text)

  (whole_words, space) = (split(text), max(font.space(), 1))
  var words = List<Word>()
  for at, word in whole_words {
    invariant spelling(words) == whole_words[..at].flat_map(done => utf8_chars(done) + [32])

    spec before = spelling(words)
    parts = cut_to_fit(word, font, widest, longest_uncut)
    for i, part in parts {
      invariant spelling(words)
        == before
          + parts[..i].flat_map(done => utf8_chars(done))
          + if i == parts.size { [32] } else { [] }

      gap = if i + 1 == parts.size { space } else { 0 }
      words.push(Word { text: part, width: font.width(part), gap })
    }
  }

  words
}

const wider_than_any_word = 99 * em

// This is for a title or a notice, whose words are never cut.
pub fn measure_uncut(text: Str, font: Font) -> List<Word> {
  measure(text, font, wider_than_any_word)
}

fn cut_to_fit(word: Str, font: Font, widest: Int, longest_uncut: Int) -> List<Text> {
  claim result.size > 0 and result.flat_map(part => utf8_chars(part)) == utf8_chars(word)

  if font.width(word) <= widest { return [word] }

  may_cut = unicode.grapheme_count(word) > longest_uncut
  var parts = List<Text>(), rest = word, size = 0
  for letter in unicode.graphemes(word) {
    // The letters only say where to cut, so the word is kept whatever they are.
    invariant parts.flat_map(part => utf8_chars(part)) + utf8_chars(rest) == utf8_chars(word)

    is_full = size > 0 and font.width(rest[..size + letter.size]) > widest
    if (is_full and may_cut) or ends_at_joint(rest[..size]) {
      parts.push(rest[..size])
      proof utf8_chars_cut(rest, size)
      (rest, size) = (rest[size..], 0)
    }

    size += letter.size
  }

  parts.push(rest)
  parts
}

pub fn width_of(words: [Word]) -> Int {
  last = words.last() else return 0
  words.sum(word => word.width + word.gap) - last.gap
}

// Each whole word is followed by a space, so that a run of lines reads as the text did.
pub fn spell(words: [Word]) -> Text {
  claim utf8_chars(result) == spelling(words)

  var text = ""
  for word in words {
    text.add(word.text)
    if word.gap > 0 {
      proof utf8_push(text, 32)
      text.push_char(' ')
    }
  }

  text
}
