fn words_of_width(widths: [Int]) -> List<Word> {
  widths.map(width => Word { text: "x", width, gap: 500 })
}

expect in_order_of_rank([]).is_empty()

expect in_order_of_rank([90, 120, 60, 60, 70, 40].map(size => Wish { size, face: :serif }))
  == [90, 90, 60, 60, 60, 40]

test "a face with taller capitals only shrinks if they'd be taller than those above" {
  // At a size of 100 the serif's capitals are 65.5 tall. The poster's are 64.9 at 89, and 65.6
  // at 90.
  for (size, given) in [(80, 80), (89, 89), (90, 89), (200, 89)] {
    serif = Wish { size: 100, face: :serif }
    expect in_order_of_rank([serif, Wish { size, face: :poster }, serif]) == [100, given, given]
  }
}

test "a headline takes whichever count of lines is nearest to its target size" {
  // These are 10 ems wide in one line, 6.5 in two and 3 in three.
  words = least_widths(words_of_width([3000, 3000, 3000]))
  expect size_to_fill(words, 650, 60) == 65
  expect size_to_fill(words, 650, 110) == 100
  expect size_to_fill(words, 650, 200) == 216
}

test "a short headline doesn't grow far past its target" {
  expect size_to_fill(least_widths(words_of_width([1000])), 1900, 100) == 120
  expect size_to_fill(least_widths([]), 1900, 100) == 100
}

test "letters that aren't tall or deep are set tight, at any size that can be read" {
  for size in 20..=410 {
    capitals = spacing_for(Reach { height: 743, depth: 15 }, size, true)
    small = spacing_for(Reach { height: 760, depth: 223 }, size, false)
    expect capitals == Spacing { leading: size * 92 / 100, baseline: size * 82 / 100 }
    expect small == Spacing { leading: size * 105 / 100, baseline: size * 82 / 100 }
  }
}

test "lines are only opened if moving the letters up or down wouldn't do" {
  expect spacing_for(Reach { height: 742, depth: 142 }, 1000, true)
    == Spacing { leading: 920, baseline: 760 }
  expect spacing_for(Reach { height: 742, depth: 200 }, 1000, true)
    == Spacing { leading: 1002, baseline: 772 }
}
