fn words_of_width(widths: [Int]) -> List<Word> {
  widths.map(width => Word { text: "x", width, gap: 500 })
}

expect in_order_of_rank([]).is_empty()
expect in_order_of_rank([90, 120, 60, 60, 70, 40]) == [90, 90, 60, 60, 60, 40]

test "a headline takes whichever count of lines is nearest to its target size" {
  // These are 10 ems wide in one line, 6.5 in two and 3 in three.
  words = words_of_width([3000, 3000, 3000])
  expect size_to_fill(words, 650, 60) == 65
  expect size_to_fill(words, 650, 110) == 100
  expect size_to_fill(words, 650, 200) == 216
}

test "a short headline doesn't grow far past its target" {
  expect size_to_fill(words_of_width([1000]), 1900, 100) == 120
  expect size_to_fill([], 1900, 100) == 100
}
