test "no period's advertisements repeat" (era: Era, seed: u32) {
  var rng = random.new(seed)
  titles = advertisements(era, edit rng).map(it => it.title)
  expect titles.size == 27 and Set.of(titles).size == 27
}

test "the weather changes with the seed" {
  var rng = random.new(1)
  var reports = Set<Text>()
  for _ in 0..10 { reports.add(weather(:fahrenheit, edit rng).text) }
  expect reports.size > 5
}

test "a title names just one invention, in any period" {
  titles = (Era.all.flat_map(of_period) + timeless).map(it => it.title) + [weather_title]
  expect Set.of(titles).size == titles.size
}

test degrees {
  55, :fahrenheit => "55°F"
  55, :celsius    => "13°C"
  44, :celsius    => "7°C"
  33, :celsius    => "1°C"
  32, :celsius    => "0°C"
  31, :celsius    => "-1°C"
  19, :celsius    => "-7°C"
}
