// What a rider can rely on, from the grids all the way to what's said. Each function here either
// claims its promise, or returns whether it held and is proved to return true. Nothing calls them.
import ./advice
import ./countdown { Timeline }
import ./geometry { Area, Point }
import ./grid { Grid }
import ./leaving
import ./radar { Outlook }
import ./town { Route }
import ./trip { Mode, Trip }

// Whether the newest grid measured all of the area.
fn is_seen(outlook: Outlook, area: Area) -> Bool { outlook.prediction.scan.covers(area) }

pub fn unseen_place_is_never_dry(outlook: Outlook, place: Point) -> Bool {
  claim result

  is_seen(outlook, place.area())
    or Timeline.at(outlook, place).countdown() is :rain_for(_) | :not_known
}

pub fn unseen_road_is_never_dry(outlook: Outlook, route: Route, mode: Mode) -> Bool {
  claim result

  (now, later) = (Trip.plan(outlook, route, mode, 0s), Trip.plan(outlook, route, mode, advice.wait))
  trip.parts_of(route).all(part => is_seen(outlook, part.area()))
    or advice.compare(now, later) is not (:dry_either_way | :only_dry_now | :dry_later)
}

// However much or little rain is forecast for the later trip, what the radar can't see could add
// to it.
pub proof fn nobody_waits_for_unseen_weather(outlook: Outlook, route: Route, mode: Mode) {
  claim if Trip.plan(outlook, route, mode, 0s) returns now
      and Trip.plan(outlook, route, mode, 10m) returns later {
    if advice.compare(now, later) returns given and given is :dry_later | :drier_later {
      every one in later.stretches {
        (one.stage == :stop and route.shelter)
          or outlook.prediction.is_in_view(
            one.part.area(),
            outlook.now + one.reached,
            outlook.now + one.left,
          )
      }
    }
  }
}

// Whether the newest grid has just arrived, and has rain somewhere in the area.
fn is_seen_wet(outlook: Outlook, area: Area) -> Bool {
  scan = outlook.prediction.scan
  outlook.now - scan.time < 5m and scan.weather_in(area).is_wet
}

pub fn wet_place_is_never_dry_now(outlook: Outlook, place: Point) -> Bool {
  claim result

  not is_seen_wet(outlook, place.area())
    or Timeline.at(outlook, place).countdown() is not (:rain_in(_) | :dry_for(_))
}

pub fn wet_road_is_never_dry_now(outlook: Outlook, route: Route, mode: Mode) -> Bool {
  claim result

  now = Trip.plan(outlook, route, mode, 0s)
  wet = now.stretches.first_where(one => one.reached < 1m and is_seen_wet(outlook, one.part.area()))
    else return true

  // A stop may have shelter, but the road to it has the same rain.
  road = if wet.stage == :stop { now.stretches[trip.parts_of(route).size - 1] } else { wet }
  is_road_wet = is_seen_wet(outlook, road.part.area())
  proof rain_in_part_is_in_whole(outlook.prediction.scan.value, wet.part.area(), road.part.area())
  prove is_road_wet and road.stage != :stop and road.reached < 1m
  is_road_wet and not now.is_dry()
}

proof fn rain_in_part_is_in_whole(scan: Grid, part: Area, whole: Area) {
  require whole.holds(part)
  claim if scan.weather_in(part) returns inner and scan.weather_in(whole) returns outer {
    outer.is_wet or not inner.is_wet
  }
}

// Takes any meter of any leg, in a route's first 1,000 km. Some stretch of the trip has both its
// place and the time when the rider is there, and has the weather for all of that ground and time.
pub proof fn every_meter_is_checked_on_time(
  outlook: Outlook,
  route: Route,
  mode: Mode,
  delay: Duration,
  leg: Int,
  meter: Int,
) {
  require 0s <= delay <= 1h, 0 < leg < route.path.size, 0 <= meter <= trip.leg_length(route, leg)

  spec along = trip.meters_before(route, leg) + meter

  require along <= 1_000_000

  claim if Trip.plan(outlook, route, mode, delay) returns ride {
    any stretch in ride.stretches {
      stretch.part.is_at(route, leg, meter)
        and (stretch.reached - delay).ms() <= along * 3600 / route.speed_kmh
        and (stretch.left - delay).ms() >= along * 3600 / route.speed_kmh
        and stretch.weather == outlook.weather(stretch.part.area(), stretch.reached, stretch.left)
    }
  }

  if Trip.plan(outlook, route, mode, delay) returns ride {
    spec parts = trip.parts_of(route)
    spec index = parts.find_where(part => part.is_at(route, leg, meter)) else 0
    prove parts[index].is_at(route, leg, meter)
    spec one = ride.stretches[index]
    prove one.part == parts[index] and one.stage == :way_out
    prove one.part.start <= along <= one.part.end
    prove (one.reached - delay).ms() == one.part.start * 3600 / route.speed_kmh
    prove (one.left - delay).ms() == one.part.end * 3600 / route.speed_kmh
    prove one.weather == outlook.weather(one.part.area(), one.reached, one.left)
  }
}

// The same goes for the way back, which starts when the stop ends.
pub proof fn every_meter_back_is_checked_on_time(
  outlook: Outlook,
  route: Route,
  delay: Duration,
  leg: Int,
  meter: Int,
) {
  require 0s <= delay <= 1h, 0 < leg < route.path.size, 0 <= meter <= trip.leg_length(route, leg)

  spec whole = trip.meters_before(route, route.path.size)
  spec along = trip.meters_before(route, leg) + meter
  spec time = 60_000 * route.stop_min + (2 * whole - along) * 3600 / route.speed_kmh

  require whole <= 1_000_000

  claim if Trip.plan(outlook, route, :there_and_back, delay) returns ride {
    any stretch in ride.stretches {
      stretch.part.is_at(route, leg, meter)
        and (stretch.reached - delay).ms() <= time <= (stretch.left - delay).ms()
        and stretch.weather == outlook.weather(stretch.part.area(), stretch.reached, stretch.left)
    }
  }

  if Trip.plan(outlook, route, :there_and_back, delay) returns ride {
    spec parts = trip.parts_of(route)
    spec index = parts.find_where(part => part.is_at(route, leg, meter)) else 0
    prove parts[index].is_at(route, leg, meter)
    spec one = ride.stretches[ride.stretches.size - 1 - index]
    prove one.part == parts[index] and one.stage == :way_back
    prove one.part.start <= along <= one.part.end <= whole
    prove (one.reached - delay).ms()
      == 60_000 * route.stop_min + (2 * whole - one.part.end) * 3600 / route.speed_kmh
    prove (one.left - delay).ms()
      == 60_000 * route.stop_min + (2 * whole - one.part.start) * 3600 / route.speed_kmh
    prove one.weather == outlook.weather(one.part.area(), one.reached, one.left)
  }
}

// Takes any millisecond of a stop without shelter. Some stretch has the far end's weather then.
pub proof fn all_of_the_stop_is_checked(outlook: Outlook, route: Route, delay: Duration, ms: Int) {
  require 0s <= delay <= 1h, not route.shelter, 0 <= ms < 60_000 * route.stop_min

  spec whole = trip.meters_before(route, route.path.size)

  require whole <= 1_000_000

  claim if Trip.plan(outlook, route, :there_and_back, delay) returns ride {
    any stretch in ride.stretches {
      stretch.part.area().has(trip.far_end_of(route))
        and (stretch.reached - delay).ms() <= whole * 3600 / route.speed_kmh + ms
        and (stretch.left - delay).ms() > whole * 3600 / route.speed_kmh + ms
        and stretch.weather == outlook.weather(stretch.part.area(), stretch.reached, stretch.left)
    }
  }
}

pub fn round_trip_is_only_dry_if_its_way_out_is(
  outlook: Outlook,
  route: Route,
  delay: Duration,
) -> Bool {
  claim result

  Trip.plan(outlook, route, :one_way, delay).is_dry()
    or not Trip.plan(outlook, route, :there_and_back, delay).is_dry()
}

pub fn offered_departure_is_dry(outlook: Outlook, route: Route, mode: Mode, minute: Int) -> Bool {
  claim result

  window = leaving.dry_window(leaving.departures(outlook, route, mode)) else return true
  if not window.first <= minute <= window.last { return true }
  Trip.plan(outlook, route, mode, 1m * minute).is_dry()
}

// A rider who leaves as the clock turns to an offered minute, or now if it already has, is on a dry
// trip, or else between two dry marks. So they're never ahead of the first one or behind the last.
pub fn offered_clock_time_is_dry_or_between_dry_marks(
  outlook: Outlook,
  route: Route,
  mode: Mode,
  minute: Int,
) -> Bool {
  claim result

  marks = leaving.departures(outlook, route, mode)
  window = leaving.dry_window(marks) else return true
  times = leaving.by_the_clock(outlook, route, mode, window)
  if times.first > times.last { return false }
  if not times.first <= minute <= times.last { return true }

  delay = max(1m * minute - (outlook.now - outlook.now.round_down(1m)), 0s)
  if minute == window.first { return Trip.plan(outlook, route, mode, delay).is_dry() }
  prove marks.weather(minute - 1) == :dry
  prove marks.weather(minute) == :dry
  1m * (minute - 1) <= delay <= 1m * minute
    and Trip.plan(outlook, route, mode, 1m * (minute - 1)).is_dry()
    and Trip.plan(outlook, route, mode, 1m * minute).is_dry()
}

pub fn offered_stay_is_dry(outlook: Outlook, route: Route, mode: Mode, delay: Duration) -> Bool {
  claim result

  stop_min = leaving.dry_stay(outlook, route, mode, delay) else return true
  prove trip.worst_weather(outlook, Route { ..route, stop_min }, mode, delay) == :dry
  Trip.plan(outlook, Route { ..route, stop_min }, mode, delay).is_dry()
}
