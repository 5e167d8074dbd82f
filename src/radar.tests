import ./samples { at, eastbound, everywhere, noon, small_scans }

test "there's an outlook from the newest grid's time until it's too old" {
  radar = Radar.new(small_scans([eastbound]), everywhere)
  ages = [-1s, 0s, 15m, 15m + 1s, 24h * 365]
  expect ages.map(age => radar.outlook(noon + age, 15m) is not none)
    == [false, true, true, false, false]
}

test "there's no outlook without grids" {
  expect Radar.new([], everywhere).outlook(noon, 15m) is none
}

test "an outlook allows for the age of the grid" {
  fresh = Radar.new(small_scans([eastbound]), everywhere).outlook(noon + 10m, 15m)
    else panic("it's fresh")
  expect fresh.weather(at(30_500, 30_500).area(), 0s, 0s) == :heavy
  expect fresh.weather(at(24_000, 30_500).area(), 0s, 0s) == :dry
}

test "rain in a grid that has just arrived holds for the present minute only" {
  radar = Radar.new(small_scans([eastbound]), everywhere)
  tail = at(20_500, 30_500).area()
  fresh = radar.outlook(noon + 5m - 1s, 15m) else panic("it's fresh")
  expect fresh.weather(tail, 0s, 1m).is_wet and fresh.weather(tail, 1m, 2m) == :dry
  expect radar.outlook(noon + 5m, 15m)?.weather(tail, 0s, 1m) == :dry
}
