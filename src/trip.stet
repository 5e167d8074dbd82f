// Follows a rider along a route, and finds the weather on each part when the rider is there.
part proofs/trip

import ./geometry { Area, Point }
import ./grid { Weather }
import ./radar { Outlook }
import ./town { Route }

const max_part_meters = 100

// `start` and `end` are meters along the route.
pub data Part { from: Point, to: Point, start: Int, end: Int } where start <= end

pub fn Part.area(self) -> Area {
  claim result.has(@from) and result.has(@to)

  @from.area().joined(@to.area())
}

// Cuts a route into short parts. Every leg has at least one, even if its ends are the same.
pub fn parts_of(route: Route) -> List<Part> {
  // Every meter of the route is in a part, both by where it is and by how far along it is.
  claim every leg in 1..route.path.size { is_leg_covered(result, route, leg) }
  claim every part in result { part.start >= 0 and part.end - part.start <= 100 }

  // The last part ends where the route does.
  claim every part in result { part.end <= meters_before(route, route.path.size) }
  claim result.last() is some(last)
    and last.end == meters_before(route, route.path.size)
    and last.to == far_end_of(route)

  points = route.points()
  var parts = List<Part>(), done = 0, micrometers = 0
  for leg in 1..points.size {
    invariant done == meters_before(route, leg) and micrometers == micrometers_before(route, leg)
    invariant every part in parts { part.end <= done }
    invariant every earlier in 1..leg { is_leg_covered(parts, route, earlier) }
    invariant leg == 1
      or (parts.last() is some(last) and last.end == done and last.to == points[leg - 1])

    (from, to) = (points[leg - 1], points[leg])

    // Only the total is rounded, since a recorded route has thousands of short legs.
    micrometers += from.micrometers_to(to)
    length = micrometers / 1_000_000 - done
    prove micrometers == micrometers_before(route, leg + 1)
    prove length == leg_length(route, leg)
    parts.append(cut_leg(from, to, done, length))
    prove is_leg_covered(parts, route, leg)
    done += length
  }

  parts
}

// The leg begins `start` meters along the route.
fn cut_leg(from: Point, to: Point, start: Int, length: Size) -> List<Part> {
  proved require length > 0 or from == to
  claim every meter in 0..=length {
    any part in result { has_meter(part, from, to, start, length, meter) }
  }

  claim every part in result { part.start >= start and part.end - part.start <= 100 }
  claim every part in result { part.end <= start + length }
  claim result.last() is some(last) and last.end == start + length and last.to == to

  count = max(length.ceil_div(max_part_meters), 1)
  parts = List.filled_by(count, step => Part {
    from: partway(from, to, step, count),
    to: partway(from, to, step + 1, count),
    start: start + length * step / count,
    end: start + length * (step + 1) / count,
  })

  prove every meter in 0..=length {
    any part in parts { has_meter(part, from, to, start, length, meter) }
  } by {
    // This is the part that the meter falls in.
    spec step = min(meter * count / max(length, 1), count - 1)
    if length > 0 {
      stays_between(to.east - from.east, meter, length, step, count)
      stays_between(to.north - from.north, meter, length, step, count)
    }

    prove has_meter(parts[step], from, to, start, length, meter)
  }

  parts
}

fn partway(from: Point, to: Point, step: Int, count: Int) -> Point {
  from.moved((to.east - from.east) * step / count, (to.north - from.north) * step / count)
}

fn riding_time(route: Route, meters: Int) -> Duration {
  // At 1 km/h, a meter takes 3.6 seconds.
  claim if 0 <= meters <= 1_000_000_000 { result.ms() == meters * 3600 / route.speed_kmh }

  Duration.from_ms(meters * 3600 / route.speed_kmh)
}

pub type Mode = one_way | there_and_back

pub type Stage = way_out | stop | way_back

// `reached` and `left` are when the rider is at the part's two ends, counted from now. A part runs
// away from the route's start, even on the way back, and at the stop it's a single point. `meters`
// is how far a rider gets in that time. Even a wet stretch may not be known, if what the radar
// can't see could make it wetter.
pub data Stretch {
  stage: Stage,
  part: Part,
  reached: Duration,
  left: Duration,
  meters: Size,
  weather: Weather = :unknown,
  is_known: Bool = false,
} where not (is_known and weather == :unknown)

// Returns where the rider comes onto the stretch, and how far that is from the route's start.
pub fn Stretch.entry(self) -> (Point, Int) {
  if @stage == :way_back { (@part.to, @part.end) } else { (@part.from, @part.start) }
}

// Returns where a rider who sets off now would be, and when. None of the weather is known yet.
fn itinerary(route: Route, mode: Mode) -> List<Stretch> {
  spec count = parts_of(route).size
  spec whole = meters_before(route, route.path.size)
  claim if mode == :one_way { result.size == count } else { result.size >= 2 * count }
  claim every index, part in parts_of(route) {
    result[index].stage == :way_out
      and result[index].part == part
      and result[index].meters == part.end - part.start
      and result[index].reached == riding_time(route, part.start)
      and result[index].left == riding_time(route, part.end)
  }

  claim if mode == :there_and_back {
    every index, part in parts_of(route) {
      one = result[result.size - 1 - index]
      one.stage == :way_back
        and one.part == part
        and one.meters == part.end - part.start
        and one.reached == 1m * route.stop_min + riding_time(route, 2 * whole - part.end)
        and one.left == 1m * route.stop_min + riding_time(route, 2 * whole - part.start)
    }
  }

  claim if mode == :there_and_back and whole <= 1_000_000 {
    is_stop_covered(result, route, riding_time(route, whole))
  }

  claim every one in result {
    if one.stage == :stop {
      one.part.from == far_end_of(route) == one.part.to and one.reached >= result[count - 1].reached
    }
  }

  parts = parts_of(route)
  out = parts.map(part => Stretch {
    stage: :way_out,
    part,
    reached: riding_time(route, part.start),
    left: riding_time(route, part.end),
    meters: part.end - part.start,
  })

  if mode == :one_way { return out }

  length = (parts.last() else panic("a route has a leg")).end
  proof quotients_keep_order(
    parts[parts.size - 1].start * 3600,
    route.speed_kmh,
    length * 3600,
    route.speed_kmh,
  )
  prove out[out.size - 1].reached <= riding_time(route, length)
  back = parts.reversed().map(part => Stretch {
    stage: :way_back,
    part,
    reached: 1m * route.stop_min + riding_time(route, 2 * length - part.end),
    left: 1m * route.stop_min + riding_time(route, 2 * length - part.start),
    meters: part.end - part.start,
  })

  out + cut_stop(route, length) + back
}

// Cuts the stop into stretches that last as long as those of the road. So its weather is checked
// as closely. The route is `length` meters long.
fn cut_stop(route: Route, length: Int) -> List<Stretch> {
  claim if 0 <= length <= 1_000_000 { is_stop_covered(result, route, riding_time(route, length)) }
  claim every one in result {
    one.part.from == far_end_of(route) == one.part.to and one.reached >= riding_time(route, length)
  }

  far_end = route.points().last() else panic("a route has a leg")
  (arrival, stay) = (riding_time(route, length), 1m * route.stop_min)
  step = riding_time(route, max_part_meters)
  stretches = List.filled_by(stay.ms().ceil_div(step.ms()), index => {
    (start, end) = (step * index, min(step * (index + 1), stay))
    Stretch {
      stage: :stop,
      part: Part { from: far_end, to: far_end, start: length, end: length },
      reached: arrival + start,
      left: arrival + end,
      meters: meters_ridden(route, end) - meters_ridden(route, start),
    }
  })

  if 0 <= length <= 1_000_000 {
    prove every ms in 0..60_000 * route.stop_min {
      any one in stretches { one.has_stop_at(route, arrival.ms() + ms) }
    } by {
      prove stretches[ms / step.ms()].has_stop_at(route, arrival.ms() + ms)
    }
  }

  stretches
}

fn meters_ridden(route: Route, time: Duration) -> Int { time.ms() * route.speed_kmh / 3600 }

pub fn duration_of(route: Route, mode: Mode) -> Duration {
  (itinerary(route, mode).last() else panic("a route has a leg")).left
}

pub data Trip { stretches: List<Stretch> } where stretches.size > 0

// The trip of a rider who sets off `delay` from now.
pub fn Trip.plan(outlook: Outlook, route: Route, mode: Mode, delay: Duration) -> Trip {
  claim result.stretches.size == itinerary(route, mode).size
  claim every index, stretch in result.stretches {
    planned = itinerary(route, mode)[index]
    stretch.stage == planned.stage
      and stretch.part == planned.part
      and stretch.meters == planned.meters
      and stretch.reached == delay + planned.reached
      and stretch.left == delay + planned.left
      and stretch.weather == weather_met(outlook, route, planned, delay)
  }

  // A stop is on ground that the rider has already reached.
  claim every stretch in result.stretches {
    if stretch.stage == :stop {
      last = result.stretches[parts_of(route).size - 1]
      last.stage == :way_out
        and last.reached <= stretch.reached
        and last.part.area().holds(stretch.part.area())
    }
  }

  claim every stretch in result.stretches {
    if stretch.stage == :stop and route.shelter {
      stretch.weather == :dry
    } else {
      stretch.weather == outlook.weather(stretch.part.area(), stretch.reached, stretch.left)
    }
  }

  claim every stretch in result.stretches {
    if (stretch.weather == :dry or stretch.is_known)
        and not (stretch.stage == :stop and route.shelter) {
      outlook.prediction.is_in_view(
        stretch.part.area(),
        outlook.now + stretch.reached,
        outlook.now + stretch.left,
      )
    }
  }

  stretches = itinerary(route, mode).map(planned => {
    (area, reached, left) = (planned.part.area(), delay + planned.reached, delay + planned.left)
    weather = weather_met(outlook, route, planned, delay)
    is_known = weather == :dry
      or (weather.is_wet
        and outlook.prediction.sees(area, outlook.now + reached, outlook.now + left))
    Stretch { ..planned, reached, left, weather, is_known }
  })

  Trip { stretches }
}

fn weather_met(outlook: Outlook, route: Route, planned: Stretch, delay: Duration) -> Weather {
  if planned.stage == :stop and route.shelter { return :dry }
  outlook.weather(planned.part.area(), delay + planned.reached, delay + planned.left)
}

// Returns the worst weather on the trip that `Trip.plan` would give. The screen asks this of dozens
// of trips at every key, so it leaves out the slow question of whether their rain is known.
pub fn worst_weather(outlook: Outlook, route: Route, mode: Mode, delay: Duration) -> Weather {
  claim if Trip.plan(outlook, route, mode, delay) returns ride { ride.has_at_worst(result) }

  var worst = Weather.dry
  stretches = itinerary(route, mode)
  for index, planned in stretches {
    invariant (index == 0 and worst == :dry)
      or any done in 0..index { weather_met(outlook, route, stretches[done], delay) == worst }

    worst = grid.worse(worst, weather_met(outlook, route, planned, delay))
    if worst == :heavy { break }
  }

  worst
}

pub fn Trip.is_dry(self) -> Bool { @stretches.all(stretch => stretch.weather == :dry) }

pub fn Trip.is_known(self) -> Bool { @stretches.all(stretch => stretch.is_known) }

pub fn Trip.first_rain(self) -> read Stretch? {
  @stretches.first_where(stretch => stretch.weather.is_wet)
}

pub fn Trip.first_unknown(self) -> read Stretch? {
  @stretches.first_where(stretch => stretch.weather == :unknown)
}

// Returns where the rider is at this time from now, or none before or after the trip.
pub fn Trip.position(self, time: Duration) -> Point? {
  (try @stretches.first_where(stretch => stretch.reached <= time <= stretch.left)).entry().0
}

// The whole meters that a rider counts off on the leg that ends at `path[leg]`.
pub spec fn leg_length(route: Route, leg: Int) -> Int {
  meters_before(route, leg + 1) - meters_before(route, leg)
}

// The real length of the earlier legs, which is rounded to a meter only once.
pub spec fn meters_before(route: Route, leg: Int) -> Int {
  claim result >= 0

  micrometers_before(route, leg) / 1_000_000
}

spec fn micrometers_before(route: Route, leg: Int) -> Int {
  claim result >= 0

  if leg <= 1 {
    0
  } else {
    micrometers_before(route, leg - 1) + leg_micrometers(route, leg - 1)
  }
}

spec fn leg_micrometers(route: Route, leg: Int) -> Int {
  claim result >= 0

  if not 0 < leg < route.path.size { return 0 }
  (from, to) = (route.path[leg - 1], route.path[leg])
  (east, north) = (to.0 - from.0, to.1 - from.1)
  square_root((east * east + north * north) * 1_000_000_000_000)
}

// It's rounded down, as `isqrt` is, but that only takes 64 bits.
spec fn square_root(square: Int) -> Int {
  claim result >= 0 and result * result <= max(square, 0) < (result + 1) * (result + 1)
  decreases square

  if square <= 0 { return 0 }
  even = 2 * square_root(square / 4)
  if (even + 1) * (even + 1) <= square { even + 1 } else { even }
}

pub spec fn Trip.has_at_worst(self, weather: Weather) -> Bool {
  (every stretch in @stretches { Int(stretch.weather) <= Int(weather) })
    and any stretch in @stretches { stretch.weather == weather }
}

pub spec fn far_end_of(route: Route) -> Point {
  last = route.path[route.path.size - 1]
  Point { east: last.0, north: last.1 }
}

spec fn is_stop_covered(stretches: [Stretch], route: Route, arrival: Duration) -> Bool {
  every ms in 0..60_000 * route.stop_min {
    any one in stretches { one.has_stop_at(route, arrival.ms() + ms) }
  }
}

// Whether the rider is stopped at the far end for all of this millisecond.
pub spec fn Stretch.has_stop_at(self, route: Route, ms: Int) -> Bool {
  @stage == :stop and @part.from == far_end_of(route) and @reached.ms() <= ms < @left.ms()
}

spec fn is_leg_covered(parts: [Part], route: Route, leg: Int) -> Bool {
  every meter in 0..=leg_length(route, leg) {
    any part in parts { part.is_at(route, leg, meter) }
  }
}

pub spec fn Part.is_at(self, route: Route, leg: Int, meter: Int) -> Bool {
  if not 0 < leg < route.path.size { return false }
  from = Point { east: route.path[leg - 1].0, north: route.path[leg - 1].1 }
  to = Point { east: route.path[leg].0, north: route.path[leg].1 }
  has_meter(self, from, to, meters_before(route, leg), leg_length(route, leg), meter)
}

// Whether the part has the point that's `meter` along a leg, which begins `start` along the route.
spec fn has_meter(part: Part, from: Point, to: Point, start: Int, length: Int, meter: Int) -> Bool {
  east = from.east + (to.east - from.east) * meter / max(length, 1)
  north = from.north + (to.north - from.north) * meter / max(length, 1)
  part.start <= start + meter <= part.end
    and is_between(east, part.from.east, part.to.east)
    and is_between(north, part.from.north, part.to.north)
}

spec fn is_between(value: Int, a: Int, b: Int) -> Bool { min(a, b) <= value <= max(a, b) }
