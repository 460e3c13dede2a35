fn words_of_width(widths: [Int]) -> List<Word> {
  widths.map(width => Word { text: "x", width, gap: 500 })
}

expect in_order_of_rank([]).is_empty()

expect in_order_of_rank([90, 120, 60, 60, 70, 40].map(size => Wish { size, face: :serif }))
  == [90, 90, 60, 60, 60, 40]

test "a face with taller capitals only shrinks if they'd be taller than those above" {
  // At a size of 100 the serif's capitals are 65.5 tall. The poster's are 64.9 at 89, and 65.6
  // at 90.
  for (size, given) in [(80, 80), (89, 89), (90, 89), (200, 89)] {
    serif = Wish { size: 100, face: :serif }
    expect in_order_of_rank([serif, Wish { size, face: :poster }, serif]) == [100, given, given]
  }
}

test "a headline takes whichever count of lines is nearest to its target size" {
  // These are 10 ems wide in one line, 6.5 in two and 3 in three.
  words = least_widths(words_of_width([3000, 3000, 3000]))
  expect size_to_fill(words, 650, 60) == 65
  expect size_to_fill(words, 650, 110) == 100
  expect size_to_fill(words, 650, 200) == 216
}

test "a short headline doesn't grow far past its target" {
  expect size_to_fill(least_widths(words_of_width([1000])), 1900, 100) == 120
  expect size_to_fill(least_widths([]), 1900, 100) == 100
}

test "turning the dial up never asks for a smaller headline" (dials: Dials, rank: u8) {
  if dials.loudness == 11 { return }
  louder = Dials { ..dials, loudness: dials.loudness + 1 }
  expect headline_target(louder, rank, 30) > headline_target(dials, rank, 30)
}
