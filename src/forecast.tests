import ./geometry { Point }
import ./samples {
  at, between, blinded, blinded_scan, eastbound, everywhere, noon, small_scan, small_scans,
}

// The eastbound shower's front edge is 10 km west of it, and comes 500 m closer each minute.
const post = at(40_500, 30_500)

fn forecast_from(scans: [Frozen<Grid>]) -> Forecast {
  Forecast.new(
    scans[scans.size - 1],
    Courses.find(scans, Echoes.empty(), everywhere),
    Echoes.empty(),
  )
}

fn Forecast.after(self, minutes: Int, point: Point = post) -> Weather {
  @during(point.area(), noon + 1m * minutes, noon + 1m * minutes)
}

fn with_blind_spot(spot: Area) -> Forecast {
  forecast_from(blinded(small_scans([eastbound]), spot))
}

test "a shower arrives, peaks and passes" {
  ahead = forecast_from(small_scans([eastbound]))
  expect [0, 19, 31, 43].map(minutes => ahead.after(minutes)) == [:dry, :dry, :heavy, :dry]
  expect ahead.during(post.area(), noon + 19m, noon + 43m) == :heavy
}

test "nothing is known before the grid or past the horizon" {
  ahead = forecast_from(small_scans([eastbound]))
  expect [-1, 60, 61].map(minutes => ahead.after(minutes)) == [:unknown, :dry, :unknown]
}

test "weather that blows in from beyond the grid is unknown" {
  ahead = forecast_from(small_scans([eastbound]))
  expect ahead.after(15, at(10_000, 10_000)) == :dry
  expect ahead.after(25, at(10_000, 10_000)) == :unknown
}

test "weather that blows out of a blind spot is unknown" {
  ahead = with_blind_spot(between(at(35_000, 29_000), at(36_999, 31_999)))
  expect [5, 9, 14].map(minutes => ahead.after(minutes)) == [:dry, :unknown, :dry]
}

test "a place in a blind spot is warned of rain, but is never dry" {
  ahead = with_blind_spot(post.area())
  expect [0, 10, 31, 50].map(minutes => ahead.after(minutes))
    == [:unknown, :unknown, :heavy, :unknown]
}

test "with no motion, it's dry until the fastest rain could arrive" {
  // The shower is 11 km away, and the nearest edge of the grid is 23.5 km away.
  one_scan = forecast_from(small_scans([eastbound], [0]))
  expect one_scan.after(6) == :dry and one_scan.after(8) == :unknown

  clear_sky = forecast_from(small_scans([]))
  expect clear_sky.after(15) == :dry and clear_sky.after(16) == :unknown

  spot = Forecast.new(
    Frozen.of(blinded_scan(small_scan([], noon), at(40_500, 36_500).area())),
    none,
    Echoes.empty(),
  )
  expect spot.after(3) == :dry and spot.after(4) == :unknown
}

test "with no motion, rain lingers and is never said to end" {
  ahead = forecast_from(small_scans([eastbound], [0]))
  expect ahead.after(15, eastbound.start) == :heavy
  expect ahead.after(each(16, 30, 60), eastbound.start) == :unknown
}
