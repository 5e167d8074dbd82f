import ./samples { Echo, Shower, at, blinded, blinded_scan, grid_of, noon, small_scans, wide_scans }

const mast = at(40_500, 50_500)

fn centers_in(scans: [Frozen<Grid>]) -> List<Point> { Echoes.find(scans).centers.keys() }

// Returns half an hour of grids. `is_wet` gets each cell's column and row, and the grid's position.
fn drawn(is_wet: fn(Int, Int, Int) -> Bool) -> List<Frozen<Grid>> {
  List.filled_by(7, turn => {
    Frozen.of(grid_of(noon + 5m * turn, 32, (column, row) => {
      if is_wet(column, row, turn) { 100 } else { 0 }
    }))
  })
}

test "an echo is still however it flickers, if it's wet in most grids" {
  flickers: List<List<grid.Rate>> = [[100], [2, 900], [100, 0], [0, 0, 0, 50, 50, 50, 50]]
  expect centers_in(wide_scans([], [Echo { at: mast, rates: flickers[each(0..4)] }])) == [mast]
  expect centers_in(wide_scans([], [Echo { at: mast, rates: [0, 100] }])).is_empty()
}

test "an echo survives a blank grid, a blind spot beside it and a grid that starts elsewhere" {
  var scans = blinded(wide_scans([], [Echo { at: mast }]), mast.moved(1000, 0).area())

  scans[2] = Frozen.of(grid_of(scans[2].time, 8, (_, _) => none))
  scans[6] =
    Frozen.of(grid_of(noon, 64, (column, row) => if (column, row) == (40, 50) { 9 } else { 0 }))
  expect centers_in(scans) == [mast]
  expect Echoes.find(scans).removed_from(scans[6]).weather_in(mast.area()) == :dry
}

test "rain at 6 km/h isn't still, however small it is" {
  (east, north) = each((100, 0), (0, -100), (-71, 71), (87, 50))
  shower = Shower { start: at(each(30_000, 30_400, 30_700), 30_500), east, north }
  expect centers_in(wide_scans([Shower { ..shower, radius: each(700, 1500, 8000) }])).is_empty()
}

test "rain that fills the view, a front that leaves and a train of like showers aren't still" {
  expect centers_in(drawn((column, row, _) => (column, row) != (9, 9))).is_empty()
  expect centers_in(drawn((column, _, turn) => column > 20 + turn / 2)).is_empty()
  expect centers_in(drawn((column, row, turn) => row == 9 and (column - 2 * turn).floor_mod(6) < 2))
    .is_empty()
}

test "echoes are found from two grids, and confirmed after 15 minutes" {
  still = [Shower { start: mast, east: 0, north: 0, radius: 500 }]
  expect centers_in(small_scans(still, [0])).is_empty()
  expect centers_in(small_scans(still, [5, 0])) == [mast]
  expect not Echoes.find(small_scans(still, [14, 0])).is_confirmed
  expect Echoes.find(small_scans(still, [15, 0])).is_confirmed
}

test "an echo leaves dry ground, or a blind spot once rain has reached it" {
  shower = Shower { start: mast.moved(-4000, 0), east: 500, north: 0 }
  scans = wide_scans([shower], [Echo { at: mast }])
  still = Echoes.find(scans)
  expect still.removed_from(scans[0]) == wide_scans([shower])[0]
  expect still.removed_from(scans[6]).value
    == blinded_scan(wide_scans([shower])[6].value, mast.area())
  expect still.alone_in(scans[6].value) == wide_scans([], [Echo { at: mast }])[6].value
}

test "an echo only has to be seen apart from the rain twice" {
  shower = Shower { start: mast.moved(4500, 0), east: 500, north: 0 }
  expect centers_in(wide_scans([shower], [Echo { at: mast }])) == [mast]
}

// Returns how many cells of the newest grid are left wet for measuring motion.
fn cells_for_motion(scans: [Frozen<Grid>]) -> Int {
  kept = Echoes.find(scans).suspects_removed_from(scans[scans.size - 1])
  kept.rates.count(rate => Weather.of(rate).is_wet)
}

test "a hilltop whose edge flickers isn't used for motion, however large it is" {
  side = each(2, 3, 8)
  scans = drawn((column, row, turn) => {
    is_core = 10 <= column < 10 + side and 10 <= row < 10 + side
    is_edge = 9 <= column <= 10 + side and 9 <= row <= 10 + side
    is_core or (is_edge and (column + 3 * row + turn) % 7 < 3)
  })

  expect cells_for_motion(scans.last_items(each(2..=7))) == 0

  // It could be slow rain, so it still shortens a promise of dry weather.
  expect centers_in(scans).is_empty()
}

test "a storm is used for motion once it has moved by more than a cell" {
  scans = drawn((column, row, turn) => turn <= column - 5 < turn + 8 and 10 <= row < 18)
  expect cells_for_motion(scans.last_items(2)) == 0
  expect cells_for_motion(scans.last_items(each(3..=7))) == 64
}

test "rain that fills the view is used for motion" {
  expect cells_for_motion(drawn((_, _, _) => true)) == 32 * 32
}

test "two masts that take turns aren't used for motion" {
  scans = drawn((column, row, turn) => row == 9 and column == 9 + turn % 2 * 3)
  expect cells_for_motion(scans.last_items(each(2..=7))) == 0
}

test "a small shower is used for motion once the grids span 15 minutes" {
  scans = drawn((column, row, turn) => 0 <= column - 3 * turn < 2 and 9 <= row < 11)
  expect cells_for_motion(scans.last_items(3)) == 0
  expect cells_for_motion(scans.last_items(each(4..=7))) == 4
}
