test "letters that aren't tall or deep are set tight, at any size that can be read" {
  for size in 20..=410 {
    capitals = spacing_for(Reach { height: 743, depth: 15 }, size, true)
    small = spacing_for(Reach { height: 760, depth: 223 }, size, false)
    expect capitals == Spacing { leading: size * 92 / 100, baseline: size * 82 / 100 }
    expect small == Spacing { leading: size * 105 / 100, baseline: size * 82 / 100 }
  }
}

test "lines are only opened if moving the letters up or down wouldn't do" {
  expect spacing_for(Reach { height: 742, depth: 142 }, 1000, true)
    == Spacing { leading: 920, baseline: 760 }
  expect spacing_for(Reach { height: 742, depth: 200 }, 1000, true)
    == Spacing { leading: 1002, baseline: 772 }
}
