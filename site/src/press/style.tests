test "a headline is only in capitals if the one above it in rank is" (dials: Dials, rank: u8) {
  if headline_font(dials, Int(rank) + 1).is_capitals {
    expect headline_font(dials, rank).is_capitals
  }
}
