import ./faces { Font }
import ./words { measure_uncut, spell }

fn measured(text: Str) -> List<Word> { measure_uncut(text, Font { face: :serif }) }
fn texts(lines: [Line]) -> List<Text> { lines.map(line => spell(line.words).trim()) }

expect balance([], 100).is_empty()

test "a headline doesn't leave one word by itself" {
  words = measured("Local Woman Finally Retires Tomorrow")
  expect texts(wrap(words, 12_500)) == ["Local Woman Finally Retires", "Tomorrow"]
  expect texts(balance(words, 12_500)) == ["Local Woman Finally", "Retires Tomorrow"]
}

test "an indent leaves less room on the first line" {
  words = measured("on on on on")
  expect texts(wrap(words, 2250)) == ["on on", "on on"]
  expect texts(wrap(words, 2250, indent: 1)) == ["on", "on on", "on"]
}

type WordWidth = Int where 1 <= it <= 9

// Tries every way to break the words, and returns the least count of lines and of squared slack.
fn best_by_trial(words: [Word], width: Int) -> (Int, Int) {
  var options = List<(Int, Int)>()
  for end in 1..=words.size {
    slack = width - width_of(words[..end])
    if slack < 0 { break }
    (lines, raggedness) = best_by_trial(words[end..], width)
    options.push((lines + 1, raggedness + slack * slack))
  }

  options.min() else (0, 0)
}

test "no other breaks are better balanced" (widths: List<WordWidth>) {
  width = each(9, 14, 23)
  words = widths[..min(widths.size, 9)].map(it => Word { text: "x", width: it, gap: 1 })
  lines = balance(words, width)
  expect widest(lines) <= width
  raggedness = lines.sum(line => (width - width_of(line.words)).pow(2))
  expect (lines.size, raggedness) == best_by_trial(words, width)
}
