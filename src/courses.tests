import vectors { vec2 }
import ./samples {
  Shower, at, between, blinded, everywhere, grid_of, noon, small_scan, small_scans,
}

const shower = Shower { start: at(20_000, 12_000), east: 500, north: 0, radius: 3000 }
const storm = Shower { start: at(20_000, 52_000), east: 0, north: 400, radius: 8000 }

fn courses_in(scans: [Frozen<Grid>]) -> Courses {
  Courses.find(scans, Echoes.empty(), everywhere) else panic("no motion was found")
}

fn Courses.moves_like(self, point: Point, other: Shower) -> Bool {
  (@velocity_at(point) - vec2(F64(other.east), F64(other.north))).length() < 20.0
}

test "rain that has just formed moves with the nearest storm, edge to edge and all in one piece" {
  (north, nearest) = each((27_000, shower), (32_000, storm))
  formed = Shower { start: at(20_000, north), east: 0, north: 0, radius: 7000, age: 0s }
  found = courses_in(small_scans([shower, storm, formed]))
  expect found.moves_like(formed.start.moved(0, each(-6000, 0, 6000)), nearest)
}

test "a shower that has gone into a blind spot is still known to be on its way" {
  spot = between(at(16_000, 8000), at(24_000, 16_000))
  scans = blinded(small_scans([shower, storm], [30, 15, 0]), spot)
  expect courses_in(scans).weather(at(35_000, 12_000).area(), 25m, 25m) == :unknown
}

test "a shower that went into a blind spot long ago doesn't lift the careful rule by itself" {
  spot = between(at(10_000, 8000), at(24_000, 16_000))
  scans = blinded(small_scans([shower], [30, 25, 20, 15, 10, 5, 0]), spot)
  expect Courses.find(scans, Echoes.empty(), everywhere) is none
}

test "a shower that's coming out of a blind spot keeps the course that it went in on" {
  fast = Shower { ..shower, start: at(38_000, 12_000), east: 1000 }
  spot = between(at(24_000, 8000), at(33_999, 16_000))
  near = Shower { ..storm, start: at(38_000, 32_000) }
  scans = blinded(small_scans([fast, near], [30, 25, 20, 15, 10, 5, 0]), spot)
  expect courses_in(scans).moves_like(fast.start, fast)
}

test "a storm keeps its course where a shower that has died would have been" {
  crossing = Shower { start: at(30_000, 30_000), east: 0, north: -400 }
  dying = Shower { ..shower, start: crossing.start, east: 1400 }
  found = courses_in(small_scans([dying, crossing], [15, 10]) + small_scans([crossing], [5, 0]))
  expect found.motions.size == 2 and found.moves_like(crossing.start, crossing)
}

test "a shower that has died leaves no course behind" {
  var scans = small_scans([shower, storm])
  scans[3] = Frozen.of(small_scan([storm], noon))
  expect courses_in(scans).motions.size == 1 and courses_in(scans).moves_like(shower.start, storm)
}

test "drizzle that's too faint to follow a cell at a time is followed all together" {
  scans = [0, 1].map(turn => Frozen.of(grid_of(noon + 5m * turn, 64, (column, row) => {
    if (column - 2 * turn) % 7 == 0 and row % 5 == 0 { 15 } else { 0 }
  })))

  expect courses_in(scans).moves_like(at(30_000, 30_000), Shower { ..shower, east: 400 })
}

test "a speck that's far from the drizzle moves with the storm beside it" {
  speck = at(34_500, 52_500)
  scans = [1, 0].map(turn => {
    time = noon - 5m * turn
    Frozen.of(grid_of(time, 64, (column, row) => {
      is_drizzle = row < 20 and (column + 2 * turn) % 7 == 0 and row % 5 == 0
      is_speck = column == 34 and row == 52 - 2 * turn
      center = at(column * 1000 + 500, row * 1000 + 500)
      if is_drizzle or is_speck { 15 } else { storm.rate(center, time) }
    }))
  })

  expect courses_in(scans).moves_like(at(28_500, 10_500), Shower { ..shower, east: 400 })
  expect courses_in(scans).moves_like(speck, storm)
}

test "there are no courses outside the grid" {
  scans = small_scans([shower])
  expect Courses.find(scans, Echoes.empty(), at(200_000, 0).area()) is none
}

test "skipping the courses that have nothing to add changes no answer" {
  spot = between(at(30_000, 10_000), at(33_000, 40_000))
  found = courses_in(blinded(small_scans([shower, storm]), spot))
  start = 1s * each(0, 45, 700, 3540)
  for north in -3000..67_000 by 700 {
    for east in -3000..67_000 by 700 {
      area = at(east, north).area().grown(200)
      all = List.filled_by(found.motions.size, course => {
        found.weather_on(course, found.motions[course].source(area, start, start + 1m))
      })

      expect all.max_by(weather => Int(weather)) == found.weather(area, start, start + 1m)
    }
  }
}
