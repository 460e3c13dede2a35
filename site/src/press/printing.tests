import ./words { measure }

// "on on" is 225 wide at this size.
fn printed(align: Align, room: Int) -> (Int, Int, Int) {
  font = Font { face: :serif }
  look = Look { role: :text, font, size: 100, align }
  line = print_line(measure("on on", font, 9000), look, 10, 0, room)
  (line.x, line.width, line.word_spacing)
}

expect printed(:left, 325) == (10, 225, 0)
expect printed(:center, 325) == (60, 225, 0)
expect printed(:right, 325) == (110, 225, 0)

test "justifying widens the letters a little, and then the spaces, unless they'd gape" {
  expect printed(:justified, 230) == (10, 230, 0)
  expect printed(:justified, 254) == (10, 254, 200)
  expect printed(:justified, 400) == (10, 234, 0)
}

test "a line never leaves its room" (align: Align, room: u8) {
  (x, width, _) = printed(align, room)
  expect 10 <= x and x + width <= 10 + Int(room)
}
