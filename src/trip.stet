// Follows a rider along a route, and finds the weather on each part when the rider is there.
import ./geometry { Area, Point }
import ./grid { Weather }
import ./radar { Outlook }
import ./town { Route }

const max_part_meters = 100

// `start` and `end` are meters along the route.
pub data Part { from: Point, to: Point, start: Int, end: Int } where start <= end

pub fn Part.area(self) -> Area { @from.area().joined(@to.area()) }

// Cuts a route into short parts. Every leg has at least one, even if its ends are the same.
pub fn parts_of(route: Route) -> List<Part> {
  points = route.points()
  var parts = List<Part>(), done = 0
  for leg in 1..points.size {
    (from, to) = (points[leg - 1], points[leg])
    length = from.distance_to(to)
    count = max(length.ceil_div(max_part_meters), 1)
    for step in 0..count {
      parts.push(Part {
        from: partway(from, to, step, count),
        to: partway(from, to, step + 1, count),
        start: done + length * step / count,
        end: done + length * (step + 1) / count,
      })
    }

    done += length
  }

  parts
}

fn partway(from: Point, to: Point, step: Int, count: Int) -> Point {
  from.moved((to.east - from.east) * step / count, (to.north - from.north) * step / count)
}

fn riding_time(route: Route, meters: Int) -> Duration {
  // At 1 km/h, a meter takes 3.6 seconds.
  claim if 0 <= meters <= 1_000_000_000 { result.ms() == meters * 3600 / route.speed_kmh }

  Duration.from_ms(meters * 3600 / route.speed_kmh)
}

pub fn duration_of(route: Route) -> Duration {
  riding_time(route, (parts_of(route).last() else panic("a route has a leg")).end)
}

// `reached` and `left` are when the rider is at the part's two ends, counted from now.
pub data Stretch { part: Part, reached: Duration, left: Duration, weather: Weather }

pub data Trip { stretches: List<Stretch> } where stretches.size > 0

// The trip of a rider who sets off `delay` from now.
pub fn Trip.plan(outlook: Outlook, route: Route, delay: Duration) -> Trip {
  claim result.stretches.size == parts_of(route).size
  claim every index, stretch in result.stretches {
    stretch.part == parts_of(route)[index]
      and stretch.reached == delay + riding_time(route, stretch.part.start)
      and stretch.left == delay + riding_time(route, stretch.part.end)
      and stretch.weather == outlook.weather(stretch.part.area(), stretch.reached, stretch.left)
  }

  stretches = parts_of(route).map(part => {
    reached = delay + riding_time(route, part.start)
    left = delay + riding_time(route, part.end)
    Stretch { part, reached, left, weather: outlook.weather(part.area(), reached, left) }
  })

  Trip { stretches }
}

pub fn Trip.is_dry(self) -> Bool { @stretches.all(stretch => stretch.weather == :dry) }

pub fn Trip.first_rain(self) -> read Stretch? {
  @stretches.first_where(stretch => stretch.weather.is_wet)
}

pub fn Trip.first_unknown(self) -> read Stretch? {
  @stretches.first_where(stretch => stretch.weather == :unknown)
}

// Returns where the rider is at this time from now, or none before or after the trip.
pub fn Trip.position(self, time: Duration) -> Point? {
  (try @stretches.first_where(stretch => stretch.reached <= time <= stretch.left)).part.from
}
