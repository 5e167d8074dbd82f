// What a rider can rely on, from the grids all the way to what's said. Each function here either
// claims its promise, or returns whether it held and is proved to return true. Nothing calls them.
import ./advice
import ./countdown { Timeline }
import ./geometry { Area, Point }
import ./radar { Outlook }
import ./town { Route }
import ./trip { Mode, Trip }

// Whether the newest grid measured all of the area.
fn is_seen(outlook: Outlook, area: Area) -> Bool { outlook.prediction.scan.covers(area) }

pub fn unseen_place_is_never_dry(outlook: Outlook, place: Point) -> Bool {
  claim result

  is_seen(outlook, place.area())
    or Timeline.at(outlook, place).countdown() is :rain_for(_) | :not_known
}

pub fn unseen_road_is_never_dry(outlook: Outlook, route: Route, mode: Mode) -> Bool {
  claim result

  (now, later) = (Trip.plan(outlook, route, mode, 0s), Trip.plan(outlook, route, mode, advice.wait))
  trip.parts_of(route).all(part => is_seen(outlook, part.area()))
    or advice.compare(now, later) is not (:dry_either_way | :only_dry_now | :dry_later)
}

// However much or little rain is forecast for the later trip, what the radar can't see could add
// to it.
pub proof fn nobody_waits_for_unseen_weather(outlook: Outlook, route: Route, mode: Mode) {
  claim if Trip.plan(outlook, route, mode, 0s) returns now
      and Trip.plan(outlook, route, mode, 10m) returns later {
    if advice.compare(now, later) returns given and given is :dry_later | :drier_later {
      every one in later.stretches {
        (one.stage == :stop and route.shelter)
          or outlook.prediction.is_in_view(
            one.part.area(),
            outlook.now + one.reached,
            outlook.now + one.left,
          )
      }
    }
  }
}

// Whether the newest grid has just arrived, and has rain somewhere in the area.
fn is_seen_wet(outlook: Outlook, area: Area) -> Bool {
  scan = outlook.prediction.scan
  outlook.now - scan.time < 5m and scan.weather_in(area).is_wet
}

pub fn wet_place_is_never_dry_now(outlook: Outlook, place: Point) -> Bool {
  claim result

  not is_seen_wet(outlook, place.area())
    or Timeline.at(outlook, place).countdown() is not (:rain_in(_) | :dry_for(_))
}

pub fn wet_road_is_never_dry_now(outlook: Outlook, route: Route, mode: Mode) -> Bool {
  claim result

  now = Trip.plan(outlook, route, mode, 0s)
  not now.stretches.any(one => one.reached < 1m and is_seen_wet(outlook, one.part.area()))
    or not now.is_dry()
}

// Takes any meter of any leg, in a route's first 1,000 km. Some stretch of the trip has both its
// place and the time when the rider is there, and has the weather for all of that ground and time.
pub proof fn every_meter_is_checked_on_time(
  outlook: Outlook,
  route: Route,
  mode: Mode,
  delay: Duration,
  leg: Int,
  meter: Int,
) {
  require 0s <= delay <= 1h, 0 < leg < route.path.size, 0 <= meter <= trip.leg_length(route, leg)

  spec along = trip.meters_before(route, leg) + meter

  require along <= 1_000_000

  claim if Trip.plan(outlook, route, mode, delay) returns ride {
    any stretch in ride.stretches {
      stretch.part.is_at(route, leg, meter)
        and (stretch.reached - delay).ms() <= along * 3600 / route.speed_kmh
        and (stretch.left - delay).ms() >= along * 3600 / route.speed_kmh
        and stretch.weather == outlook.weather(stretch.part.area(), stretch.reached, stretch.left)
    }
  }
}
