// Chooses the size of each headline, and the spacing of its lines.
import ./faces { Face, Reach, em }
import ./lines { balance, widest }
import ./words { Word, width_of }

pub const most_lines = 3

// A headline's size, times its count of lines, is no more than this.
const tallest = 780

pub data Wish { size: Size, face: Face }

// Each headline gets the size that it asks for, unless a more important one would then be smaller,
// or have shorter capitals. If so, it shrinks no more than it has to.
pub fn in_order_of_rank(wishes: [Wish]) -> List<Int> {
  claim result.size == wishes.size
  claim every lesser in 0..result.size {
    every greater in 0..lesser { result[lesser] <= result[greater] }
  }

  claim every lesser in 0..result.size {
    every greater in 0..lesser {
      result[lesser] * wishes[lesser].face.capital_height
        <= result[greater] * wishes[greater].face.capital_height
    }
  }

  claim every rank in 0..result.size { result[rank] <= wishes[rank].size }
  claim every rank in 0..result.size {
    result[rank] == wishes[rank].size
      or (rank > 0 and result[rank] == result[rank - 1])
      or (rank > 0
        and (result[rank] + 1) * wishes[rank].face.capital_height
          > result[rank - 1] * wishes[rank - 1].face.capital_height)
  }

  var sizes = List<Int>()
  for rank, wish in wishes {
    var size = wish.size
    if sizes.last() is some(above) {
      as_tall = above * wishes[rank - 1].face.capital_height / wish.face.capital_height
      size = min(size, min(above, as_tall))
    }

    sizes.push(size)
  }

  sizes
}

// The least widths at which the words go in one, two and three lines. There are none for no words.
pub fn least_widths(words: [Word]) -> List<Int> {
  if words.is_empty() { [] } else { List.filled_by(most_lines, i => narrowest(words, i + 1)) }
}

// The size near `target` at which words with these least widths fill a width best.
pub fn size_to_fill(widths: [Int], width: Int, target: Int) -> Int {
  var sizes = List<Int>()
  for i, least in widths {
    sizes.push(min(width * em / max(least, 1), tallest / (i + 1)))
  }

  nearest = sizes.min_by(size => 1000 * max(size, target) / max(min(size, target), 1)) else target
  nearest.clamp(1, target * 6 / 5)
}

// The least width at which the words go in `count` lines.
fn narrowest(words: [Word], count: Int) -> Int {
  var low = 0, high = width_of(words)
  while low < high {
    middle = (low + high) / 2
    lines = balance(words, middle)
    if lines.size <= count and widest(lines) <= middle { high = middle } else { low = middle + 1 }
  }

  low
}

// Each line has a strip that's `leading` deep, and stands `baseline` below the top of that.
pub data Spacing { leading: Int, baseline: Int }

// Lines that could come closer than the first of these are opened to the second.
const narrowest_gap = 20
const opened_gap = 60

// `reach` is that of the whole headline, so its lines are evenly spaced wherever they're broken.
pub fn spacing_for(reach: Reach, size: Int, is_capitals: Bool) -> Spacing {
  require size > 0

  // There's clear paper between the deepest letter of one line and the tallest of the next.
  claim (reach.depth + reach.height) * size < result.leading * em

  // Capitals have no tails, so their lines can be closer.
  tight = if is_capitals { size * 23 / 25 } else { size * 21 / 20 }
  (above, below) = (reach.height * size, reach.depth * size)
  leading = if above + below + narrowest_gap * size <= tight * em {
    tight
  } else {
    (above + below + opened_gap * size).ceil_div(em)
  }

  // Letters that would stick out of their strip are put in the middle of it.
  usual = size * 41 / 50
  sticks_out = above / em > usual or below / em > leading - usual
  Spacing {
    leading,
    baseline: if sticks_out { (leading + (above - below) / em) / 2 } else { usual },
  }
}
