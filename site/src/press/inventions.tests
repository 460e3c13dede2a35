test "no period's advertisements repeat" (era: Era, seed: u32) {
  var rng = random.new(seed)
  titles = advertisements(era, edit rng).map(it => it.title)
  expect titles.size == 27 and Set.of(titles).size == 27
}

test "the weather changes with the seed" {
  var rng = random.new(1)
  var reports = Set<Text>()
  for _ in 0..10 { reports.add(weather(edit rng).text) }
  expect reports.size > 5
}
