// Finds when a rider could leave, or start back, and stay dry.
import ./countdown { Timeline }
import ./grid { Weather }
import ./radar { Outlook }
import ./town { Route }
import ./trip { Mode, Trip }

const max_minutes = 30

// A narrower gap in the rain can't be trusted.
const min_gap = 3

// Minutes count either from now, or from the start of the minute that's on the clock.
pub type Origin = now | clock_minute

// Leaving is dry at each minute from `first` to `last`. If it `may_last`, that's only because
// nothing is known of the next one.
pub data Window { origin: Origin, first: Size, last: Size, may_last: Bool }

// Returns the worst weather of the trip that leaves in each whole minute from now.
pub fn departures(outlook: Outlook, route: Route, mode: Mode) -> Timeline {
  claim result.minutes.size == 31
  claim every minute, weather in result.minutes {
    if Trip.plan(outlook, route, mode, 1m * minute) returns ride { ride.has_at_worst(weather) }
  }

  minutes =
    List.filled_by(max_minutes + 1, minute => trip.worst_weather(outlook, route, mode, 1m * minute))
  Timeline { minutes }
}

// Returns the dry departures that begin now, or else the first of them that can be trusted.
pub fn dry_window(marks: Timeline) -> Window? {
  // All of it is dry, and it ends with the dry departures.
  claim if result is some(found) {
    found.origin == :now
      and found.first <= found.last
      and (every minute in found.first..=found.last { marks.weather(minute) == :dry })
      and marks.weather(found.last + 1) != :dry
      and found.may_last == (marks.weather(found.last + 1) == :unknown)
  }

  // Leaving now is offered whenever it's dry, and otherwise the first three in a row are.
  claim (result?.first == 0) == (marks.weather(0) == :dry)
  claim if result is some(found) and found.first > 0 { found.last >= found.first + 2 }
  claim every minute in 0..marks.minutes.size {
    if is_gap_at(marks.minutes, minute) { result is some(found) and found.first <= minute }
  }

  first = if marks.weather(0) == :dry { 0 } else { try first_gap(marks.minutes) }
  end = marks.spell_from(first).end
  Window { origin: :now, first, last: end - 1, may_last: marks.weather(end) == :unknown }
}

// Counts a window's minutes from the start of the minute that's on the clock, and not from now.
// That brings its first departure forward by up to a minute, which may be into the rain.
pub fn by_the_clock(outlook: Outlook, route: Route, mode: Mode, window: Window) -> Window {
  require window.origin == :now

  spec early = 1m * window.first - (outlook.now - outlook.now.round_down(1m))
  spec is_kept = window.first == 0 or trip.worst_weather(outlook, route, mode, early) == :dry

  claim result.first == if is_kept { window.first } else { window.first + 1 }
  claim result.last == window.last and result.may_last == window.may_last
  claim result.origin == :clock_minute

  seconds = outlook.now - outlook.now.round_down(1m)
  is_dry = window.first == 0
    or trip.worst_weather(outlook, route, mode, 1m * window.first - seconds) == :dry
  Window { ..window, origin: :clock_minute, first: window.first + if is_dry { 0 } else { 1 } }
}

// Returns the whole minutes to stop for, if that would let the rain on the way back go by.
pub fn dry_stay(outlook: Outlook, route: Route, mode: Mode, delay: Duration) -> Size? {
  claim if result is some(stay) {
    route.shelter and route.stop_min < stay <= 28 and every minutes in stay..=stay + 2 {
      worst_with_stop(outlook, route, mode, delay, minutes) == :dry
    }
  }

  if not route.shelter { return none }
  ride = Trip.plan(outlook, route, mode, delay)
  if ride.first_rain()?.stage != :way_back or ride.first_unknown()?.stage == :way_out {
    return none
  }

  shortest = route.stop_min + 1
  marks = List.filled_by(max(max_minutes - route.stop_min, 0), extra => {
    worst_with_stop(outlook, route, mode, delay, shortest + extra)
  })

  shortest + try first_gap(marks)
}

fn worst_with_stop(
  outlook: Outlook,
  route: Route,
  mode: Mode,
  delay: Duration,
  stop_min: town.StopMinutes,
) -> Weather {
  trip.worst_weather(outlook, Route { ..route, stop_min }, mode, delay)
}

// Returns where the first run of dry weather begins that's long enough to trust.
fn first_gap(marks: [Weather]) -> Size? {
  claim if result is some(first) { is_gap_at(marks, first) }
  claim every at in 0..marks.size {
    if is_gap_at(marks, at) { result is some(first) and first <= at }
  }

  for first in 0..=marks.size - min_gap {
    if marks[first..first + min_gap].all(weather => weather == :dry) { return first }
  }

  none
}

spec fn is_gap_at(marks: [Weather], first: Int) -> Bool {
  0 <= first and first + 2 < marks.size and every at in first..=first + 2 { marks[at] == :dry }
}
