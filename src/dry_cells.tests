import ./samples { at, between, grid_of, noon }

type Index = Int where 0 <= it < 8
type Meters = Int where -1500 <= it <= 9500

test "the table of dry cells agrees with looking at every cell" (
  marks: List<(Index, Index, grid.Rate?)>,
  a: (Meters, Meters),
  b: (Meters, Meters),
) {
  var scan = grid_of(noon, 8, (_, _) => 0)
  for (column, row, rate) in marks { scan.rates[row * 8 + column] = rate }
  area = between(at(a.0, a.1), at(b.0, b.1))
  expect DryCells.of(scan).fill(scan, area) == (scan.weather_in(area) == :dry)
}
