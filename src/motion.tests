import ./grid { Grid }
import ./samples { Echo, Shower, at, noon, pictures_of, small_scans, wide_scans }

const eastward = Shower { start: at(30_000, 30_000), east: 500, north: -100 }

fn motion_in(scans: [Frozen<Grid>]) -> Motion? {
  all = pictures_of(scans)
  blurs = all.map(picture => Blur.of(picture))
  estimate(List.filled_by(all.size, index => Shot { storm: all[index], sky: blurs[index] }))
}

fn measured(scans: [Frozen<Grid>]) -> Motion { motion_in(scans) else panic("no motion was found") }

test "weather is traced back to within a kilometer over half an hour, at any pace of scanning" {
  schedules: List<List<Int>> = [
    [15, 10, 5, 0],
    [5, 0],
    [30, 15, 0],
    [8, 7, 6, 5, 4, 3, 2, 1, 0],
    [2, 0],
  ]
  motion = measured(small_scans([eastward], schedules[each(0..schedules.size)]))
  origin = motion.origin(at(45_000, 27_000).area(), 30m)
  expect origin.center().distance_to(eastward.start) < 1000
}

test "two storms keep their own directions" {
  northern = Shower { start: at(20_000, 50_000), east: 500, north: 0 }
  southern = Shower { start: at(44_000, 14_000), east: -400, north: 0 }
  motion = measured(small_scans([northern, southern]))
  expect (motion.velocity_at(at(30_000, 50_000)) - vec2(500.0, 0.0)).length() < 40.0
  expect (motion.velocity_at(at(34_000, 14_000)) - vec2(-400.0, 0.0)).length() < 40.0
}

test "a false match is outvoted" {
  found =
    [300.0, 300.0, -1200.0, 300.0].map(east => Match { at: at(0, 0), velocity: vec2(east, 0.0) })
  expect Motion.of(found).velocity_at(at(0, 0)) == vec2(300.0, 0.0)
}

test "there's no motion without two grids that are close in time and have rain" {
  expect motion_in([]) is none
  expect motion_in(small_scans([eastward], [0])) is none
  expect motion_in(small_scans([eastward], [0, 0])) is none
  expect motion_in(small_scans([eastward], [26, 21, 0])) is none
  expect motion_in(small_scans([])) is none
}

test "what stands still doesn't vote, even if it wasn't taken out as an echo" {
  still =
    List.filled_by(3, i => Shower { start: at(10_000 + 20_000 * i, 52_000), east: 0, north: 0 })
  expect motion_in(small_scans(still)) is none

  velocity = measured(small_scans(still + [eastward])).velocity_at(at(30_000, 45_000))
  expect (velocity - vec2(500.0, -100.0)).length() < 40.0
}

test "an echo that's inside slow rain all along doesn't hold it back" {
  slow = Shower { start: at(38_500, 50_500), east: 100, north: 0, radius: 8000 }
  inside =
    [at(43_500, 51_500), at(31_500, 50_500)].map(spot => Echo { at: spot, rates: [400, 250] })
  velocity = measured(wide_scans([slow], inside)).velocity_at(at(49_500, 50_000))
  expect (velocity - vec2(100.0, 0.0)).length() < 5.0
}

fn is_near(found: Motion, point: Point, east: F64, north: F64) -> Bool {
  (found.velocity_at(point) - vec2(east, north)).length() <= 0.04 * vec2(east, north).length()
}

test "a hilltop that outshines the storm beside it doesn't hold it back" {
  slow = Shower { start: at(50_860, 58_720), east: -17, north: -109, radius: 4471, peak: 222 }
  hilltop = Echo { at: at(each(45_500, 49_500, 53_500), 61_500), rates: [400, 300], side: 3 }
  expect is_near(measured(wide_scans([slow], [hilltop])), slow.start, -17.0, -109.0)
}

test "a storm that has turned has its new course" {
  (turned, minutes) = (Shower { ..eastward, radius: 9000 }, each(10, 15))
  corner = turned.center(noon - 1m * minutes)
  before = Shower { ..turned, start: corner.moved(500 * minutes, 0), north: 0 }
  scans = [30, 25, 20, 15, 10, 5, 0].flat_map(age => {
    small_scans([if age > minutes { before } else { turned }], [age])
  })

  expect is_near(measured(scans), turned.start, 500.0, -100.0)
}

test "a storm that fades through an outage is still known on its other side" {
  fading = Shower { ..eastward, east: 230, north: 140, radius: 3500 }
  scans = small_scans([Shower { ..fading, peak: 350 }], [26, 25]) + small_scans([fading], [1, 0])
  expect is_near(measured(scans), fading.start, 230.0, 140.0)
}

test "a storm that formed in an outage has no course until it has moved half a pixel" {
  formed = Shower { ..eastward, east: 230, north: 140, age: 10m }
  expect motion_in(small_scans([formed], [26, 25, 1, 0])) is none
  expect is_near(measured(small_scans([formed], [26, 25, 2, 1, 0])), formed.start, 230.0, 140.0)
}

type Speed = Int where -1500 <= it <= 1500
type Seconds = Int where 0 <= it <= 3600

test "in a steady wind, weather comes from straight upwind" (
  east: Speed,
  north: Speed,
  lead: Seconds,
) {
  steady = Motion.of([Match { at: at(0, 0), velocity: vec2(F64(east), F64(north)) }])
  origin = steady.origin(at(0, 0).area(), 1s * lead).center()

  // Each of up to 12 steps is rounded to a whole meter.
  expect (origin.east * 60 + east * lead).abs() <= 6 * 60
  expect (origin.north * 60 + north * lead).abs() <= 6 * 60
}
