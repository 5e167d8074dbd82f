import ./radar { Radar }
import ./samples { Shower, at, between, blinded, everywhere, history, noon }

// It runs north for 15 km, and takes 30 minutes.
const northward = Route { name: "North", speed_kmh: 30, path: [(40_500, 20_000), (40_500, 35_000)] }

fn outlook_of(scans: List<Frozen<grid.Grid>>) -> Outlook {
  Radar.new(scans, everywhere).outlook(noon, 15m) else panic("it's fresh")
}

// A shower 6 km wide that crosses the route 10 km along it, this many minutes after noon.
fn crossing_after(minutes: Int) -> Shower {
  Shower { start: at(40_500 - 500 * minutes, 30_000), east: 500, north: 0, radius: 3000 }
}

test "rain that's on the route now, but gone when the rider gets there, doesn't count" {
  outlook = outlook_of(history([crossing_after(0)]))
  expect outlook.weather(at(40_500, 30_000).area(), 0s, 0s) == :heavy
  expect Trip.plan(outlook, northward, 0s).is_dry()
}

test "rain that gets to the route with the rider is met, and a later rider misses it" {
  outlook = outlook_of(history([crossing_after(20)]))
  expect outlook.weather(at(40_500, 30_000).area(), 0s, 0s) == :dry

  trip = Trip.plan(outlook, northward, 0s)
  expect trip.first_rain() is some(met) and 15m < met.reached < 17m and 7500 < met.part.start < 8500
  expect Trip.plan(outlook, northward, 12m).is_dry()
}

test "a trip through a blind spot isn't dry" {
  spot = between(at(40_000, 22_000), at(40_999, 22_999))
  scans = history([crossing_after(0)]).map(scan => Frozen.of(blinded(scan.value, spot)))
  trip = Trip.plan(outlook_of(scans), northward, 0s)
  expect not trip.is_dry() and trip.first_rain() is none
  expect trip.first_unknown()?.part.end == 2000
}

test "a trip that outlasts the forecast isn't dry" {
  trip = Trip.plan(outlook_of(history([crossing_after(0)])), northward, 31m)
  expect trip.first_unknown()?.reached == 60m
}

test "the rider is on the road from leaving until arriving" {
  trip = Trip.plan(outlook_of(history([])), northward, 10m)
  expect duration_of(northward) == 30m
  expect [9m, 10m, 20m + 1s, 41m].map(time => trip.position(time))
    == [none, at(40_500, 20_000), at(40_500, 25_000), none]
}

type Near = Int where -3000 <= it <= 3000

test "the parts are short, and join up along the whole route" (
  first: (Near, Near),
  second: (Near, Near),
  rest: List<(Near, Near)>,
) {
  route = Route { name: "R", path: ([first, second] + rest).map(((east, north)) => (east, north)) }
  (points, parts) = (route.points(), parts_of(route))
  expect parts[0].from == points[0] and parts[0].start == 0
  for i in 1..parts.size {
    expect parts[i].from == parts[i - 1].to and parts[i].start == parts[i - 1].end
  }

  for point in points[1..] { expect parts.any(part => part.to == point) }

  // Positions are rounded to whole meters.
  for part in parts {
    length = part.end - part.start
    expect 0 <= length <= 100 and (part.from.distance_to(part.to) - length).abs() <= 3
  }
}
