// Chooses the size of each headline.
import ./faces { em }
import ./lines { balance, widest }
import ./words { Word, width_of }

pub const most_lines = 3

// A headline and all its lines take no more than this much of the page's height.
const tallest = 780

// Each headline gets the size that it asks for, unless a more important one is smaller than that.
pub fn in_order_of_rank(wishes: [Int]) -> List<Int> {
  claim result.size == wishes.size
  claim every lesser in 0..result.size {
    every greater in 0..lesser { result[lesser] <= result[greater] }
  }

  claim every rank in 0..result.size { result[rank] <= wishes[rank] }
  claim every rank in 0..result.size {
    result[rank] == wishes[rank] or (rank > 0 and result[rank] == result[rank - 1])
  }

  var sizes = List<Int>()
  for wish in wishes { sizes.push(min(wish, sizes.last() else wish)) }
  sizes
}

// The size near `target` at which the words fill a width best, in one, two or three lines.
pub fn size_to_fill(words: [Word], width: Int, target: Int) -> Int {
  if words.is_empty() { return target }

  var sizes = List<Int>()
  for count in 1..=most_lines {
    sizes.push(min(width * em / max(narrowest(words, count), 1), tallest / count))
  }

  nearest = sizes.min_by(size => 1000 * max(size, target) / max(min(size, target), 1)) else target
  nearest.clamp(1, target * 6 / 5)
}

// The least width at which the words go in `count` lines.
fn narrowest(words: [Word], count: Int) -> Int {
  var low = 0, high = width_of(words)
  while low < high {
    middle = (low + high) / 2
    lines = balance(words, middle)
    if lines.size <= count and widest(lines) <= middle { high = middle } else { low = middle + 1 }
  }

  low
}
