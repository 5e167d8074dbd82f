import ./samples { at, between, grid_of, noon }

// The southwest cell is unseen, the northeast one has heavy rain, and the rest are dry.
fn three_by_three() -> Grid {
  grid_of(noon, 3, (column, row) => match (column, row) {
    (0, 0) => none
    (2, 2) => 200
    else => 0
  })
}

test "rates fall into bands" {
  rates: List<Rate?> = [none, 0, 1, 2, 24, 25, 75, 76]
  expect rates.map(rate => Weather.of(rate))
    == [:unknown, :dry, :dry, :light, :light, :moderate, :moderate, :heavy]
}

test "a point has the weather of its cell" {
  scan = three_by_three()
  expect scan.weather_in(at(999, 999).area()) == :unknown
  expect scan.weather_in(at(1000, 999).area()) == :dry
  expect scan.weather_in(at(2000, 2999).area()) == :heavy
}

test "ground beyond any edge isn't dry" {
  point = each(at(-1, 1500), at(3000, 1500), at(1500, -1), at(1500, 3000))
  expect three_by_three().weather_in(point.area()) == :unknown
  expect three_by_three().weather_in(between(point, at(1500, 1500))) == :unknown
}

test "an area has the worst weather of its cells" {
  scan = three_by_three()
  expect scan.weather_in(between(at(1000, 0), at(2999, 1999))) == :dry
  expect scan.weather_in(between(at(999, 0), at(2999, 1999))) == :unknown
  expect scan.weather_in(between(at(-5000, -5000), at(5000, 5000))) == :heavy
}
