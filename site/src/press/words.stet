// Text as a list of measured words, which is what the rest of the press works with.
import unicode
import ./faces { Font }

// `gap` is the space that follows. It's 0 only where a very long word goes on in the next part.
pub data Word { text: Text, width: Int, gap: Int }

// A word that's wider than `widest`, such as a web address, is cut into parts that aren't.
pub fn measure(text: Str, font: Font, widest: Int) -> List<Word> {
  var words = List<Word>()
  for word in unicode.words(text) {
    parts = cut_to_fit(word, font, widest)
    for i, part in parts {
      gap = if i + 1 == parts.size { font.space() } else { 0 }
      words.push(Word { text: part, width: font.width(part), gap })
    }
  }

  words
}

fn cut_to_fit(word: Str, font: Font, widest: Int) -> List<Text> {
  if font.width(word) <= widest { return [word] }

  var parts = List<Text>(), part = ""
  for letter in unicode.graphemes(word) {
    if not part.is_empty() and font.width(part + letter) > widest {
      parts.push(replace(edit part, ""))
    }

    part.add(letter)
  }

  parts + [part]
}

pub fn width_of(words: [Word]) -> Int {
  last = words.last() else return 0
  words.sum(word => word.width + word.gap) - last.gap
}

// Each whole word is followed by a space, so that a run of lines reads as the text did.
pub fn spell(words: [Word]) -> Text {
  words.map(word => if word.gap > 0 { "{word.text} " } else { word.text }).join("")
}
