test "turning the dial up never asks for a smaller headline" (dials: Dials, rank: u8) {
  if dials.loudness == 11 { return }
  louder = Dials { ..dials, loudness: dials.loudness + 1 }
  expect headline_target(louder, rank, 30) > headline_target(dials, rank, 30)
}

test "a headline is only in capitals if the one above it in rank is" (dials: Dials, rank: u8) {
  if headline_font(dials, Int(rank) + 1).is_capitals {
    expect headline_font(dials, rank).is_capitals
  }
}
