// The words that the screen uses for times, weather, places and routes.
import math { tau }
import ./advice { Advice }
import ./countdown { Countdown, Timeline }
import ./leaving { Window }
import ./scene { Scene }
import ./speeds { Velocity }
import ./town { Town }
import ./trip { Stretch, Trip }

// Rain that's slower than this many km/h has no direction worth giving.
const crawl_kmh = 3

const compass: [Str] = ["E", "NE", "N", "NW", "W", "SW", "S", "SE"]

pub fn span(time: Duration) -> Text {
  if time < 2h { return "{time / 1m} min" }
  if time < 48h { "{time / 1h} hours" } else { "{time / 24h} days" }
}

pub fn relative(offset: Duration) -> Text {
  if offset.abs() < 1m { return "now" }
  if offset > 0s { "in {span(offset)}" } else { "{span(-offset)} ago" }
}

pub fn movement(velocity: Velocity?) -> Text {
  known = velocity else return "no motion found"
  kmh = (known.length() * 0.06).round().to_int() else panic("speeds are limited")
  if kmh < crawl_kmh { return "rain barely moving" }
  eighths = (known.y.atan2(known.x) / tau * 8.0).round().to_int() else panic("it's an angle")
  "rain moving {compass[eighths.floor_mod(8)]} at {kmh} km/h"
}

// Returns the number to show large, and what it counts.
pub fn headline(count: Countdown) -> (Text, Text) {
  match count {
    :rain_in(minutes) => ("{minutes}", "MIN UNTIL RAIN")
    :dry_in(minutes) => ("{minutes}", "MIN UNTIL DRY")
    :dry_for(minutes) => ("{minutes}", "MIN DRY, AT LEAST")
    :rain_for(minutes) => ("{minutes}", "MIN OF RAIN, AT LEAST")
    :not_known => ("?", "NOT KNOWN")
  }
}

// Returns two short lines, on what's happening and on what follows.
pub fn details(timeline: Timeline) -> List<Text> {
  present = timeline.spell_from(0)
  first: Text = match present.weather {
    :dry => "dry now"
    :unknown => "the radar can't tell"
    :light | :moderate | :heavy => "raining, up to {present.weather.name}"
  }

  next = timeline.spell_from(present.end)
  length = "{next.end - next.start}{if timeline.weather(next.end) == :unknown { "+" } else { "" }}"
  second: Text = if present.weather != :unknown and next.weather != :unknown {
    "then {length} min {next.weather.name}"
  } else if not present.weather.is_wet and timeline.first_rain() is some(rain) {
    "rain within {rain.start} min"
  } else if present.weather == :unknown {
    ""
  } else {
    "then not known"
  }

  [first, second]
}

// If unknown minutes come before some rain, that rain could begin in any of them.
pub fn summary(timeline: Timeline) -> Text {
  match (timeline.countdown(), timeline.first_rain()) {
    (:rain_in(minutes), _) => "rain in {minutes} min"
    (:dry_in(minutes), _) => "wet for {minutes} min"
    (:rain_for(minutes), _) => "wet for {minutes}+ min"
    (:dry_for(minutes), some(rain)) => "rain in {minutes}-{rain.start} min"
    (:dry_for(minutes), none) => "dry for {minutes}+ min"
    (:not_known, some(rain)) => "rain in 0-{rain.start} min"
    (:not_known, none) => "not known"
  }
}

// Says whether waiting would help.
pub table answer(given: Advice) -> Str {
  :dry_either_way  => "no need, dry either time"
  :only_dry_now    => "NO, go now"
  :dry_later       => "YES, it's dry then"
  :drier_later     => "YES, less rain then"
  :wetter_later    => "NO, more rain then"
  :same_either_way => "no, about as wet"
  :cannot_tell     => "can't tell"
}

// Says where a trip first meets rain, or else unknown weather.
pub fn verdict(ride: Trip, saved: Town) -> Text {
  stretch = ride.first_rain() else ride.first_unknown() else return "dry all the way"

  // The rain could begin anywhere on the unknown road. There's no room to say more of where.
  if ride.first_unknown() is some(gap) and gap.reached < stretch.reached {
    return "unknown, then {meeting(stretch)}"
  }

  detail: Text? = match stretch.stage {
    :way_out => saved.nearest_neighborhood(stretch.entry().0)
    :stop => none
    :way_back => kilometer(stretch)
  }

  if detail is some(more) { "{meeting(stretch)}, {more}" } else { meeting(stretch) }
}

// Says what the rider meets on a stretch that isn't dry, and on which part of the trip.
fn meeting(stretch: Stretch) -> Text {
  what = if stretch.weather.is_wet { "rain" } else { "unknown" }
  match stretch.stage {
    :way_out if stretch.entry().1 == 0 => "{what} at start"
    :way_out => "{what} at {kilometer(stretch)}"
    :stop => "{what} at the stop"
    :way_back => "{what} on way back"
  }
}

fn kilometer(stretch: Stretch) -> Text {
  meters = stretch.entry().1
  "km {meters / 1000}.{meters / 100 % 10}"
}

// Follows the verdict with how far into the ride its rain comes, or offers the `stay` that would
// let that rain go by.
pub fn trip_summary(ride: Trip, stay: Size?, saved: Town) -> Text {
  rain = ride.first_rain() else return verdict(ride, saved)
  if stay is some(minutes) { return "{meeting(rain)}, dry if you stay {minutes} min" }

  into_ride = (rain.reached - ride.stretches[0].reached) / 1m
  if into_ride == 0 { verdict(ride, saved) } else { "{verdict(ride, saved)}, {into_ride} min in" }
}

// A window that's counted from the clock's minute is given in times, by the top line's clock.
pub fn departure(window: Window?, current: Scene) -> Text {
  dry = window else return "no dry start found"
  if dry.last == 0 { return "dry if you leave now" }

  plus = if dry.may_last { "+" } else { "" }
  when = match (dry.origin, dry.first) {
    (:now, 0) => "within {dry.last}{plus} min"
    (:now, first) => "in {first}-{dry.last}{plus} min"
    (:clock_minute, 0) => "by {clock_in(dry.last, current)}{plus}"
    (:clock_minute, first) => "{clock_in(first, current)}-{clock_in(dry.last, current)}{plus}"
  }

  "dry if you leave {when}"
}

fn clock_in(minutes: Int, current: Scene) -> Text { current.clock(current.now + 1m * minutes) }
