import ./geometry { Area }
import ./grid { Grid }
import ./samples {
  Shower, at, between, blinded_scan, everywhere, grid_of, noon, pictures_of, small_scan,
}

fn matches_in(earlier: Grid, later: Grid, region: Area = everywhere) -> List<Match> {
  [before, after] = pictures_of([Frozen.of(earlier), Frozen.of(later)], region) else return []
  matches(before, after)
}

// Whether most of the matches are within 40 m a minute, or 2.4 km/h, of this velocity.
fn mostly_agree(found: [Match], east: Int, north: Int) -> Bool {
  expected = vec2(F64(east), F64(north))
  found.count(one => (one.velocity - expected).length() < 40.0) * 2 > found.size
}

test "a shower's velocity is found in any direction" {
  (east, north) = (each(-1000, -130, 0, 470), each(-710, 0, 90, 1000))
  showers = [Shower { start: at(30_000, 33_000), east, north }]
  found = matches_in(small_scan(showers, noon - 5m), small_scan(showers, noon))
  expect mostly_agree(found, east, north)
}

test "a blind spot doesn't hold the rain back" {
  showers = [Shower { start: at(30_000, 30_000), east: 600, north: 0, radius: 9000 }]
  spot = between(at(28_000, 26_000), at(32_000, 34_000))
  (earlier, later) = (small_scan(showers, noon - 5m), small_scan(showers, noon))
  expect mostly_agree(matches_in(blinded_scan(earlier, spot), blinded_scan(later, spot)), 600, 0)
}

test "a straight front is taken to move straight ahead" {
  earlier = grid_of(noon - 5m, 64, (column, _) => if column < 30 { 50 } else { 0 })
  later = grid_of(noon, 64, (column, _) => if column < 32 { 50 } else { 0 })
  expect mostly_agree(matches_in(earlier, later), 400, 0)
}

test "grids that start at different corners are compared on the ground" {
  still = small_scan([Shower { start: at(30_000, 30_000), east: 0, north: 0 }], noon)
  earlier = Grid { ..still, time: noon - 5m, corner: at(-2000, 1000) }
  expect mostly_agree(matches_in(earlier, still), 400, -200)
}

test "even weather, or no coverage, has nothing to match" {
  rate: grid.Rate? = each(none, 0, 80)
  (earlier, later) = (grid_of(noon - 5m, 32, (_, _) => rate), grid_of(noon, 32, (_, _) => rate))
  expect matches_in(earlier, later).is_empty()
}

test "a shower that has only just formed has no match" {
  later = small_scan([Shower { start: at(30_000, 30_000), east: 0, north: 0 }], noon)
  expect matches_in(small_scan([], noon - 5m), later).is_empty()
}

test "a region outside the grid has no matches" {
  showers = [Shower { start: at(30_000, 30_000), east: 300, north: 0 }]
  region = at(each(-90_000, 90_000), 30_000).area()
  expect matches_in(small_scan(showers, noon - 5m), small_scan(showers, noon), region).is_empty()
}
