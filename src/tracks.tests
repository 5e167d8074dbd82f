import ./grid { Grid }
import ./samples {
  Shower, at, between, blinded, grid_of, noon, pictures_of, small_scan, small_scans,
}

// Returns each track as the column where each of its bodies begins, picture by picture.
fn columns_in(scans: [Frozen<Grid>]) -> List<List<List<Int>>> {
  surveys = pictures_of(scans).map(picture => Survey.of(picture))
  follow(surveys)
    .map(track => List.filled_by(surveys.size, turn => {
      track.bodies[turn].map(number => surveys[turn].bodies[number].bounds.west).sorted()
    }))
    .sorted()
}

// Returns grids that are five minutes apart, each with its own showers.
fn skies(showers: [List<Shower>]) -> List<Frozen<Grid>> {
  List.filled_by(showers.size, turn => {
    Frozen.of(small_scan(showers[turn], noon - 5m * (showers.size - 1 - turn)))
  })
}

const shower = Shower { start: at(40_000, 30_000), east: 600, north: 0, radius: 3000 }

test "a shower isn't taken for the storm that was where it is now" {
  storm = Shower { start: at(56_000, 30_000), east: 1000, north: 0, radius: 8000 }
  small = Shower { ..shower, start: at(39_000, 30_000), east: 1200 }
  expect columns_in(small_scans([small, storm], [15, 0])) == [[[18], [36]], [[33], [48]]]
}

test "twins that follow each other keep their places, though one is where the other was" {
  twin = Shower { ..shower, start: at(28_000, 30_000) }
  expect columns_in(small_scans([shower, twin], [15, 0])) == [[[16], [25]], [[28], [37]]]
}

test "twins that have passed each other are told apart by their straight courses" {
  twin = Shower { ..shower, start: at(26_000, 42_000), east: -1000 }
  fast = Shower { ..shower, east: 1000 }
  expect columns_in(small_scans([fast, twin], [30, 15, 0]))
    == [[[7], [22], [37]], [[53], [38], [23]]]
}

test "a shower that has just formed doesn't take another's past" {
  formed = Shower { ..shower, start: at(24_000, 30_000), age: 0s }
  expect columns_in(small_scans([shower, formed], [30, 15, 0]))
    == [[[], [], [21]], [[19], [28], [37]]]
}

test "a shower that has just formed doesn't take the past of one that has just died" {
  formed = Shower { ..shower, start: at(37_000, 37_000), east: 0 }
  dying = Shower { ..shower, east: 1400 }
  expect columns_in(skies([[dying], [dying], [dying], [formed]]))
    == [[[], [], [], [34]], [[16], [23], [30], []]]
}

test "a shower that comes into sight isn't paired with one that has just left it" {
  leaving = Shower { ..shower, start: at(49_000, 50_000) }
  coming = Shower { ..shower, start: at(49_000, 38_000), age: 0s }
  showers = [Shower { ..shower, start: at(25_000, 10_000) }, Shower { ..leaving, age: 15m }, coming]
  var scans = small_scans(showers, [30, 15, 0])
  scans = blinded(scans, between(at(45_000, 46_000), at(53_000, 54_000)))
  scans = blinded(scans, between(at(36_000, 34_000), at(44_000, 42_000)))
  expect columns_in(scans) == [[[], [], [46]], [[], [37], []], [[4], [13], [22]]]
}

test "a shower that was mostly in a blind spot is known when it comes out" {
  spot = between(at(20_000, 20_000), at(32_999, 40_000))
  scans = blinded(small_scans([shower], [15, 0]), spot)
  expect columns_in(scans) == [[[33], [37]]]
}

test "a piece that splits off or merges is part of the same storm" {
  pieces = [0, 1, 2].map(turn => Frozen.of(grid_of(noon + 5m * turn, 64, (column, row) => {
    along = column - 2 * turn
    is_wet = 10 <= along < 32 and 20 <= row < 30 and not (turn == 1 and 25 <= along < 30)
    if is_wet { 50 } else { 0 }
  })))

  expect columns_in(pieces).map(track => track.map(found => found.size)) == [[1, 2, 1]]
}

test "a storm is followed across a blank grid" {
  expect columns_in(skies([[shower], [], [shower]])) == [[[31], [], [37]]]
}

test "there are no tracks without rain" {
  expect columns_in([]) == [] and columns_in(small_scans([])) == []
}
