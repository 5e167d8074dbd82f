import ./samples { Shower, at, between, blinded, small_scans }
import ./skies { outlook_of }

// It runs north for 15 km, and takes 30 minutes.
const northward = Route { name: "North", speed_kmh: 30, path: [(40_500, 20_000), (40_500, 35_000)] }

// A shower 6 km wide that crosses the route 10 km along it, this many minutes after noon.
fn crossing_after(minutes: Int) -> Shower {
  Shower { start: at(40_500 - 500 * minutes, 30_000), east: 500, north: 0, radius: 3000 }
}

test "rain that's on the route now, but gone when the rider gets there, doesn't count" {
  outlook = outlook_of(small_scans([crossing_after(0)]), age: 0s)
  expect outlook.weather(at(40_500, 30_000).area(), 0s, 0s) == :heavy
  expect Trip.plan(outlook, northward, :one_way, 0s).is_dry()
}

test "rain that gets to the route with the rider is met, and a later rider misses it" {
  outlook = outlook_of(small_scans([crossing_after(20)]), age: 0s)
  expect outlook.weather(at(40_500, 30_000).area(), 0s, 0s) == :dry

  trip = Trip.plan(outlook, northward, :one_way, 0s)
  expect trip.first_rain() is some(met) and 15m < met.reached < 17m and 7500 < met.part.start < 8500
  expect Trip.plan(outlook, northward, :one_way, 12m).is_dry()
}

test "a trip through a blind spot isn't dry" {
  spot = between(at(40_000, 22_000), at(40_999, 22_999))
  scans = blinded(small_scans([crossing_after(0)]), spot)
  trip = Trip.plan(outlook_of(scans, age: 0s), northward, :one_way, 0s)
  expect not trip.is_dry() and trip.first_rain() is none
  expect trip.first_unknown()?.part.end == 2000
}

test "a trip that outlasts the forecast isn't dry" {
  trip = Trip.plan(outlook_of(small_scans([crossing_after(0)]), age: 0s), northward, :one_way, 31m)
  expect trip.first_unknown()?.reached == 60m
}

test "the rider is on the road from leaving until arriving" {
  trip = Trip.plan(outlook_of(small_scans([]), age: 0s), northward, :one_way, 10m)
  expect duration_of(northward, :one_way) == 30m
  expect [9m, 10m, 20m + 1s, 41m].map(time => trip.position(time))
    == [none, at(40_500, 20_000), at(40_500, 25_000), none]
}

test "a round trip is the ride out, the stop, and the same path backward" {
  route = Route { ..northward, stop_min: 5 }
  trip = Trip.plan(outlook_of(small_scans([]), age: 0s), route, :there_and_back, 10m)
  expect duration_of(route, :there_and_back) == 65m
  expect [9m, 20m + 1s, 40m + 1s, 45m - 1s, 55m + 1s, 76m].map(time => trip.position(time)?.north)
    == [none, 25_000, 35_000, 35_000, 30_000, none]
}

test "rain that crosses behind the rider is met on the way back" {
  outlook = outlook_of(small_scans([crossing_after(42)]), age: 0s)
  expect Trip.plan(outlook, northward, :one_way, 0s).is_dry()

  trip = Trip.plan(outlook, northward, :there_and_back, 0s)
  met = trip.first_rain() else panic("the shower was missed")
  expect met.stage == :way_back and 37m < met.reached < 39m and 11_500 < met.entry().1 < 12_500
}

// It ends 10 km along, where the showers cross, after 20 minutes.
const errand = Route { ..northward, stop_min: 30, path: [(40_500, 20_000), (40_500, 30_000)] }

test "a shower that comes and goes during the stop only wets a rider who has no shelter" {
  (outlook, shelter) = (outlook_of(small_scans([crossing_after(35)]), age: 0s), each(false, true))
  trip = Trip.plan(outlook, Route { ..errand, shelter }, :there_and_back, 0s)
  expect trip.stretches.any(stretch => stretch.weather.is_wet) == not shelter
  expect trip.stretches.all(stretch => stretch.stage == :stop or not stretch.weather.is_wet)
}

test "a stop counts for as many meters as could be ridden in it" {
  route = Route { ..errand, speed_kmh: each(5, 7, 25, 150), stop_min: each(0, 1, 7, 60) }
  stop = itinerary(route, :there_and_back).filter(stretch => stretch.stage == :stop)
  expect stop.sum(stretch => stretch.meters) == route.speed_kmh * 1000 * route.stop_min / 60
  expect stop.is_empty() == (route.stop_min == 0)
}

type Near = Int where -3000 <= it <= 3000

test "a route's parts are short, and join up along the whole of it" (
  first: (Near, Near),
  second: (Near, Near),
  rest: List<(Near, Near)>,
) {
  route = Route { name: "R", path: ([first, second] + rest).map(((east, north)) => (east, north)) }
  (points, parts) = (route.points(), parts_of(route))
  expect parts[0].from == points[0] and parts[0].start == 0
  for i in 1..parts.size {
    expect parts[i].from == parts[i - 1].to and parts[i].start == parts[i - 1].end
  }

  for point in points[1..] { expect parts.any(part => part.to == point) }

  // Positions are rounded to whole meters.
  for part in parts {
    length = part.end - part.start
    expect 0 <= length <= 100 and (part.from.distance_to(part.to) - length).abs() <= 3
  }
}

test "a round trip begins as the one-way trip does, and has no gap in time or on the ground" (
  first: (Near, Near),
  second: (Near, Near),
  rest: List<(Near, Near)>,
  speed_kmh: town.Speed,
  stop_min: town.StopMinutes,
) {
  path: List<town.Position> = ([first, second] + rest).map(((east, north)) => (east, north))
  route = Route { name: "R", speed_kmh, stop_min, path }
  (out, all) = (itinerary(route, :one_way), itinerary(route, :there_and_back))
  expect all[..out.size] == out
  for i in 1..all.size {
    before = all[i - 1]
    exit = if before.stage == :way_back { before.part.from } else { before.part.to }
    expect all[i].reached == before.left and all[i].entry().0 == exit
  }

  expect all[all.size - 1].part.from == route.points()[0]
  expect (
    duration_of(route, :there_and_back) - duration_of(route, :one_way) * 2 - 1m * stop_min
  ).abs() <= 1ms
}

type Short = Int where -9 <= it <= 9
type Steps = Int where 1 <= it <= 300

// A straight piece of road, which is so many equal steps long.
type Straight { east: Short, north: Short, steps: Steps }
type Road = List<Straight> where 1 <= it.size <= 8

test "a trip takes the time of its real length, however many points it has" (
  road: Road,
  speed_kmh: town.Speed,
  mode: Mode,
) {
  var corners: List<town.Position> = [(0, 0)], recorded: List<town.Position> = [(0, 0)]
  var meters = 0.0
  for straight in road {
    (east, north) = corners[corners.size - 1]
    for step in 1..=straight.steps {
      recorded.push((east + straight.east * step, north + straight.north * step))
    }

    corners.push(recorded[recorded.size - 1])
    meters += F64(straight.steps) * F64(straight.east.pow(2) + straight.north.pow(2)).sqrt()
  }

  seconds = meters * 3.6 / F64(speed_kmh) * if mode == :one_way { 1.0 } else { 2.0 }
  for path in [corners, recorded] {
    time = duration_of(Route { name: "R", speed_kmh, stop_min: 0, path }, mode)
    expect (time.float_seconds() - seconds).abs() < 1.5
  }
}
