// Breaks words into lines. A search proposes where, and `cut_at` keeps every word whatever it says.
import ./words { Word, width_of }

pub data Line { words: List<Word> }

pub spec fn words_in(lines: [Line]) -> [Word] { lines.flat_map(line => line.words) }

// The fewest lines that fit, as nearly equal in width as they can be. This suits a headline.
pub fn balance(words: [Word], width: Int) -> List<Line> {
  claim words_in(result) == words

  cut_at(words, best_breaks(words, width, indent: 0, may_end_short: false))
}

// The fewest lines that fit, as evenly filled as they can be, but for the last.
pub fn wrap(words: [Word], width: Int, indent: Int = 0) -> List<Line> {
  claim words_in(result) == words

  cut_at(words, best_breaks(words, width, indent, may_end_short: true))
}

pub fn widest(lines: [Line]) -> Int { lines.map(line => width_of(line.words)).max() else 0 }

fn cut_at(words: [Word], breaks: [Int]) -> List<Line> {
  claim words_in(result) == words

  var lines = List<Line>(), start = 0
  for end in breaks {
    // The lines so far hold just the words before `start`.
    invariant 0 <= start <= words.size and words_in(lines) == words[..start]

    if not (start < end < words.size) { continue }
    lines.push(Line { words: words[start..end] })
    start = end
  }

  if start < words.size { lines.push(Line { words: words[start..] }) }
  lines
}

// The best way to set the words from some point on, and where its first line ends.
data Ending { lines: Int, raggedness: Int, first_break: Int }

// Whether a line may end after each of these. The parts of a word stay together if they fit a line.
fn may_break_after(words: [Word], width: Int) -> List<Bool> {
  var allowed = List.filled(words.size, true), start = 0
  for i, word in words {
    if word.is_cut_short() { continue }
    if i > start and width_of(words[start..=i]) <= width { allowed[start..i].fill(false) }
    start = i + 1
  }

  allowed
}

fn best_breaks(words: [Word], width: Int, indent: Int, may_end_short: Bool) -> List<Int> {
  may_break = may_break_after(words, width)
  var best = List.filled(words.size + 1, Ending { lines: 0, raggedness: 0, first_break: 0 })
  for start in reverse 0..words.size {
    var room = if start == 0 { width - indent } else { width }, is_alone = true
    for end in start + 1..=words.size {
      slack = room - words[end - 1].width
      if slack < 0 and not is_alone { break }

      room = slack - words[end - 1].gap
      if not may_break[end - 1] { continue }

      cost = if may_end_short and end == words.size { 0 } else { slack * slack }
      (lines, raggedness) = (best[end].lines + 1, best[end].raggedness + cost)
      if is_alone or (lines, raggedness) <= (best[start].lines, best[start].raggedness) {
        best[start] = Ending { lines, raggedness, first_break: end }
      }

      is_alone = false
    }
  }

  var breaks = List<Int>(), at = 0
  while at < words.size {
    at = best[at].first_break
    breaks.push(at)
  }

  breaks
}
