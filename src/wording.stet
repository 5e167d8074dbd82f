// The words that the screen uses for times and weather.
import math { tau }
import ./patches { Velocity }

// Rain that's slower than this many km/h has no direction worth giving.
const crawl_kmh = 3

const compass: [Str] = ["E", "NE", "N", "NW", "W", "SW", "S", "SE"]

pub fn span(time: Duration) -> Text {
  if time < 2h { return "{time / 1m} min" }
  if time < 48h { "{time / 1h} hours" } else { "{time / 24h} days" }
}

pub fn relative(offset: Duration) -> Text {
  if offset.abs() < 1m { return "now" }
  if offset > 0s { "in {span(offset)}" } else { "{span(-offset)} ago" }
}

pub fn movement(velocity: Velocity?) -> Text {
  known = velocity else return "no motion found"
  kmh = (known.length() * 0.06).round().to_int() else panic("speeds are limited")
  if kmh < crawl_kmh { return "rain barely moving" }
  eighths = (known.y.atan2(known.x) / tau * 8.0).round().to_int() else panic("it's an angle")
  "rain moving {compass[eighths.floor_mod(8)]} at {kmh} km/h"
}
