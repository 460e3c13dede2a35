// What the words of a typed text are. Each claim that words are kept goes back to `reading`.
// `unicode.words` and `unicode.trim` give the same answers, but no claim that a proof could use.

// The characters that a text should have in print: each word in turn, with one space after it.
pub spec fn reading(text: [u8]) -> [Int] { tidied(utf8_chars(text)) }

spec fn tidied(chars: [Int]) -> [Int] {
  opaque
  chars
    .split_where(char => is_gap(char))
    .filter(word => word.size > 0)
    .flat_map(word => word + [32])
}

// Unicode's white space, and the byte order mark.
spec fn is_gap(code: Int) -> Bool {
  code is 9..=13 | 32 | 0x85 | 0xa0 | 0x1680 | 0x2000..=0x200a | 0x2028 | 0x2029 | 0x202f | 0x205f
    | 0x3000 | 0xfeff
}

fn parts_words(char: Char) -> Bool {
  claim result == is_gap(Int(char))

  char.is_space() or char == '\u{feff}'
}

pub fn split(text: Str) -> List<Text> {
  claim result.flat_map(word => utf8_chars(word) + [32]) == reading(text)

  var words = List<Text>(), word = ""
  for char in text.chars {
    invariant every code in utf8_chars(word) { not is_gap(code) }
    invariant words.flat_map(done => utf8_chars(done) + [32])
        + tidied(utf8_chars(word) + utf8_chars(_rest))
      == reading(text)

    proof one_word(utf8_chars(word))
    if not parts_words(char) {
      proof utf8_push(word, Int(char))
      word.push_char(char)
    } else {
      proof splits_at_gap(utf8_chars(word), Int(char), utf8_chars(_rest))
      if not word.is_empty() { words.push(replace(edit word, "")) }
    }
  }

  proof one_word(utf8_chars(word))
  if not word.is_empty() { words.push(word) }
  words
}

pub fn has_words(text: Str) -> Bool {
  claim result == (reading(text).size > 0)

  for char in text.chars {
    invariant tidied(utf8_chars(_rest)) == reading(text)

    if not parts_words(char) {
      proof begins_a_word(Int(char), utf8_chars(_rest))
      return true
    }

    proof splits_at_gap([], Int(char), utf8_chars(_rest))
    proof one_word([])
  }

  false
}

pub fn lines_of(text: Str) -> List<Str> {
  claim result.flat_map(line => reading(line)) == reading(text)

  spec all = text.bytes.line_list()
  proof line_list_keeps_words(text)
  proof nothing_reads_empty()
  prove if all.size > 0 and all[0].starts_with("\u{feff}") {
    reading(all[0][3..]) == reading(all[0])
  } by {
    mark_is_no_word(all[0])
  }

  text.lines()
}

// Returns the text without the white space at either end.
pub fn trim(text: Str) -> Text {
  claim reading(result) == reading(text)

  var kept = "", gaps = ""
  for char in text.chars {
    invariant tidied(utf8_chars(kept) + utf8_chars(gaps) + utf8_chars(_rest)) == reading(text)
    invariant kept.size > 0 or gaps.size == 0

    if not parts_words(char) {
      proof utf8_chars_join(kept, gaps)
      kept.add(gaps)
      proof utf8_push(kept, Int(char))
      kept.push_char(char)
      gaps = ""
    } else if not kept.is_empty() {
      proof utf8_push(gaps, Int(char))
      gaps.push_char(char)
    } else {
      proof splits_at_gap([], Int(char), utf8_chars(_rest))
      proof one_word([])
    }
  }

  proof ignores_last_gaps(utf8_chars(kept), utf8_chars(gaps))
  kept
}

// Two texts with white space between them read as one and then the other.
pub proof fn joins_at_gap(before: [u8], gap: u8, after: [u8]) {
  require is_utf8(before) and gap is ' ' | '\n' | '\r'
  claim reading(before + [gap] + after) == reading(before) + reading(after)

  utf8_one(Int(gap))
  splits_at_gap(utf8_chars(before), Int(gap), utf8_chars(after))
}

pub proof fn nothing_reads_empty() { claim reading([]).size == 0 }

proof fn one_word(word: [Int]) {
  require every code in word { not is_gap(code) }
  claim tidied(word) == if word.size == 0 { [] } else { word + [32] }
}

proof fn begins_a_word(first: Int, rest: [Int]) {
  require not is_gap(first)
  claim tidied([first] + rest).size > 0
}

proof fn splits_at_gap(before: [Int], gap: Int, after: [Int]) {
  require is_gap(gap)
  claim tidied(before + [gap] + after) == tidied(before) + tidied(after)

  parts_join_at_gap(before, gap, after)
}

proof fn ignores_last_gaps(chars: [Int], gaps: [Int]) {
  require every code in gaps { is_gap(code) }
  decreases gaps.size
  claim tidied(chars + gaps) == tidied(chars)

  if gaps.last() is some(last) {
    spec others = gaps[..gaps.size - 1]
    ignores_last_gaps(chars, others)
    splits_at_gap(chars + others, last, [])
  }
}

proof fn parts_join_at_gap(before: [Int], gap: Int, after: [Int]) {
  require is_gap(gap)
  decreases before.size

  spec whole = before + [gap] + after
  claim whole.split_where(char => is_gap(char))
    == before.split_where(char => is_gap(char)) + after.split_where(char => is_gap(char))

  if before.find_where(char => is_gap(char)) is some(at) {
    find_at(whole, char => is_gap(char), at)
    parts_join_at_gap(before[at + 1..], gap, after)
  }
}

proof fn line_list_keeps_words(text: [u8]) {
  require is_utf8(text)
  decreases text.size
  claim text.line_list().flat_map(line => reading(line)) == reading(text)

  nothing_reads_empty()
  spec end = text.find_or_end('\n')
  if end < text.size {
    joins_at_gap(text[..end], '\n', text[end + 1..])
    line_list_keeps_words(text[end + 1..])
    if end > 0 and text[end - 1] == '\r' { joins_at_gap(text[..end - 1], '\r', []) }
  }
}

proof fn mark_is_no_word(text: [u8]) {
  require text.starts_with("\u{feff}")
  claim reading(text[3..]) == reading(text)

  splits_at_gap([], 0xfeff, utf8_chars(text[3..]))
  one_word([])
}
