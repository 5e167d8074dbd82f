import ./radar { Radar }
import ./samples { Shower, at, blinded, near_shower, noon, northbound, wide_scans }
import ./skies { outlook_of }
import ./town

fn market(stop_min: town.StopMinutes) -> Route {
  Route { ..town.example().routes[0], stop_min, shelter: true }
}

fn stay(outlook: Outlook, stop_min: town.StopMinutes, delay: Duration = 0s) -> Size? {
  dry_stay(outlook, market(stop_min), :there_and_back, delay)
}

test "a stay counts the whole stop, and is only offered while the way back is wet" {
  outlook = outlook_of(wide_scans([northbound]))
  minutes = stay(outlook, 2) else panic("there's no stay")
  for stop_min in 0..=60 {
    expect stay(outlook, stop_min) == if stop_min < minutes { minutes } else { none }
  }
}

test "a stay needs three dry stops in a row, of no more than 30 minutes" {
  outlook = outlook_of(wide_scans([northbound]))
  minutes = stay(outlook, 2) else panic("there's no stay")

  // This shower is 8 minutes later, and each minute of delay takes one off the stay.
  later = outlook_of(wide_scans([Shower { ..northbound, start: northbound.start.moved(0, -4000) }]))
  for delay in 0..=10 {
    needed = minutes + 8 - delay
    expect stay(later, 10, 1m * delay) == if needed <= 28 { needed } else { none }
  }
}

test "a ride back that outlasts the forecast isn't one of a stay's three dry stops" {
  later = outlook_of(wide_scans([Shower { ..northbound, start: northbound.start.moved(0, -5000) }]))
  expect Trip.plan(later, market(22), :there_and_back, 10m).is_dry()
  expect trip.worst_weather(later, market(24), :there_and_back, 10m) == :unknown
  expect stay(later, 2, 10m) is none
}

test "no stay is offered unless the way out is dry" {
  expect stay(outlook_of(wide_scans([northbound])), 2, 20m) is none

  blind = blinded(wide_scans([northbound]), at(45_500, 52_000).area())
  expect stay(outlook_of(blind), 2) is none
}

test "no stay is offered if the later ride back's weather would come out of a blind spot" {
  spot = samples.between(at(44_000, 20_000), at(50_000, 31_000))
  outlook = outlook_of(blinded(wide_scans([northbound]), spot))
  expect Trip.plan(outlook, market(2), :there_and_back, 0s).first_rain()?.stage == :way_back
  expect stay(outlook, 2) is none
}

test "by the clock, a dry window opens at the same minute, whatever the second is" {
  recent = Radar.new(wide_scans([near_shower]), town.example().bounds())
  (route, mode) = (market(2), each(Mode.all))
  var put_off = 0
  for time in List.filled_by(120, halves => noon + 500ms * halves) {
    outlook = recent.outlook(time, 15m) else panic("it's fresh")
    window = dry_window(departures(outlook, route, mode)) else panic("there's no window")
    expect by_the_clock(outlook, route, mode, window)
      == Window { ..window, origin: :clock_minute, first: 20 }
    expect Trip.plan(outlook, route, mode, noon + 20m - time).is_dry()
    if window.first == 19 {
      put_off += 1
      expect Trip.plan(outlook, route, mode, noon + 19m - time).first_rain() is not none
    }
  }

  expect 0 < put_off < 120
}

test "a window that's open now stays open by the clock" {
  outlook = outlook_of(wide_scans([northbound]))
  window = dry_window(departures(outlook, market(2), :one_way)) else panic("there's no window")
  expect window.first == 0
  expect by_the_clock(outlook, market(2), :one_way, window)
    == Window { ..window, origin: :clock_minute }
}
