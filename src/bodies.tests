import ./grid { Grid }
import ./pictures
import ./samples { Shower, at, between, blinded_scan, grid_of, noon, pictures_of, small_scan }

fn survey_of(scan: Grid) -> Survey { Survey.of(pictures_of([Frozen.of(scan)])[0]) }

const shower = Shower { start: at(20_000, 30_000), east: 0, north: 0, radius: 3000 }
const storm = Shower { ..shower, start: at(37_000, 30_000), radius: 9000, peak: 20 }

test "cells that are 5 km apart are separate, in any direction and on cells of any size" {
  size = each(100, 250, 333, 499, 750, 999, 1000, 2000)
  east = 625 * each(0..=8) / size
  north = (5000 * 5000 - east * east * size * size).isqrt().ceil_div(size)
  first = each(0..min(1000.ceil_div(size), 4))
  scan = grid_of(noon, 8000 / size + 4, (column, row) => {
    if [(0, 0), (east, north)].has((column - first, row - first)) { 9000 } else { 0 }
  })

  expect survey_of(Grid { ..scan, cell_size: size }).bodies.size == 2
}

test "rain is one body if it's close, or if it touches on cells of any size" {
  expect survey_of(
    small_scan([shower, Shower { ..storm, start: at(33_000, 30_000) }], noon)
  ).bodies.size == 1

  diagonal = grid_of(noon, 8, (column, row) => if column == row { 50 } else { 0 })
  expect survey_of(Grid { ..diagonal, cell_size: each(1000, 5000) }).bodies.size == 1
}

test "a tenth of a mm/h is dry ground" {
  scan = grid_of(noon, 32, (column, _) => if column % 16 == 0 { 2 } else { 1 })
  expect survey_of(scan).bodies.size == 2
}

test "a blind spot doesn't cut a storm in two, or join two that lie beside it" {
  across = between(at(34_000, 0), at(39_999, 63_000))
  expect survey_of(blinded_scan(small_scan([storm], noon), across)).bodies.size == 1

  beside = between(at(0, 31_000), at(63_000, each(31_000, 32_000, 63_000)))
  expect survey_of(blinded_scan(small_scan([shower, storm], noon), beside)).bodies.size == 2
}

test "a body alone looks just as it would with no other rain" {
  spot = at(25_500, 30_500).area()
  both = survey_of(blinded_scan(small_scan([shower, storm], noon), spot))
  number = both.numbers.at(Pixel { east: 20, north: 30 }) else panic("the shower is there")
  expect both.alone([number], 20)
    == survey_of(blinded_scan(small_scan([shower], noon), spot)).alone([0], 20)
  expect both.alone([number], 20).rain == Block { west: 17, south: 27, east: 22, north: 32 }
  expect both.alone([], 20).rain is none
}
