import math { tau }
import random { Rng }
import vectors { vec2 }
import ./radar { Radar }
import ./samples { Echo, Shower, at, everywhere, half_hour, history, noon }

fn timeline(minutes: List<Weather>) -> Timeline { Timeline { minutes } }

test "each kind of countdown" {
  expect timeline([:dry, :dry, :light, :dry]).countdown() == :rain_in(2)
  expect timeline([:light, :heavy, :dry]).countdown() == :dry_in(2)
  expect timeline([:dry, :dry]).countdown() == :dry_for(2)
  expect timeline([:moderate]).countdown() == :rain_for(1)
  expect timeline([:unknown, :dry]).countdown() == :not_known
}

test "a countdown doesn't count across a gap in coverage" {
  gap = timeline([:dry, :unknown, :dry, :light, :heavy, :dry])
  expect gap.countdown() == :dry_for(1)
  expect gap.first_rain() == Spell { start: 3, end: 5, weather: :heavy }
  expect timeline([:heavy, :unknown, :dry]).countdown() == :rain_for(1)
}

test "it counts down to a shower as the clock runs, and then to its end" {
  // The shower is 10 km wide, and its edge reaches the post after 21 minutes.
  shower = Shower { start: at(25_000, 30_500), east: 500, north: 0 }
  scans = Radar.new(history([shower]), everywhere)
  countdowns = [0m, 5m, 15m, 30m].map(age => {
    outlook = scans.outlook(noon + age, 30m) else panic("it's fresh")
    Timeline.at(outlook, at(40_750, 30_500)).countdown()
  })

  expect countdowns == [:rain_in(21), :rain_in(16), :rain_in(6), :dry_in(12)]
}

const post = at(49_500, 50_000)

fn fresh_outlook(showers: [Shower], echoes: [Echo]) -> Outlook {
  Radar.new(half_hour(showers, echoes), post.area()).outlook(noon + 45s, 15m)
    else panic("it's fresh")
}

fn promised_minutes(outlook: Outlook) -> Int {
  if Timeline.at(outlook, post).countdown() is :rain_in(count) | :dry_for(count) {
    count
  } else {
    0
  }
}

// Draws a storm that will reach the post within the hour, at a speed from `slowest` to twice that.
fn draw_storm(edit rng: Rng, slowest: Int) -> Shower {
  (speed, angle) = (rng.between(slowest, 2 * slowest), rng.float() * tau)
  east = (F64(speed) * angle.cos()).round().to_int_clamped()
  north = (F64(speed) * angle.sin()).round().to_int_clamped()
  radius = rng.between(3000, 11_000)
  minutes = (radius + min(speed * rng.between(8, 50), 35_000)) / speed
  start = post.moved(-east * minutes, -north * minutes)
  Shower { start, east, north, radius, peak: grid.Rate(rng.between(50, 300)) }
}

// Draws echoes within 15 km of the post. One in four is a hilltop, and half of them flicker.
fn draw_echoes(edit rng: Rng) -> List<Echo> {
  List.filled_by(rng.between(3, 12), _ => Echo {
    at: post.moved(rng.between(-15_000, 15_000), rng.between(-15_000, 15_000)),
    rates: List.filled_by(
      if rng.chance(0.5) { 7 } else { 1 },
      _ => grid.Rate(rng.between(20, 300)),
    ),
    side: if rng.chance(0.25) { rng.between(2, 3) } else { 1 },
  })
}

test "echoes never win more than three dry minutes from a storm on its way" {
  set_time_limit(120s)
  var rng = random.new(each(0..20))
  storm = draw_storm(edit rng, each(100, 200, 500))
  (plain, cluttered) = (fresh_outlook([storm], []), fresh_outlook([storm], draw_echoes(edit rng)))
  expect promised_minutes(cluttered) <= promised_minutes(plain) + 3

  // Giving up on the storm would pass that, so it has to be followed too.
  velocity = cluttered.velocity_at(post) else panic("no motion was found")
  truth = vec2(F64(storm.east), F64(storm.north))
  expect (velocity - truth).length() < truth.length() / 10.0
}

test "echoes don't pass for the motion of a storm that has just formed" {
  var rng = random.new(each(0..20))
  storm = Shower { ..draw_storm(edit rng, 300), age: 0s }
  (plain, cluttered) = (fresh_outlook([storm], []), fresh_outlook([storm], draw_echoes(edit rng)))
  expect cluttered.velocity_at(post) is none
  expect promised_minutes(cluttered) <= promised_minutes(plain)
}

test "on a clear day, echoes are wet where they stand and change nothing elsewhere" {
  var rng = random.new(each(0..10))
  (clear, cluttered) = (fresh_outlook([], []), fresh_outlook([], draw_echoes(edit rng)))
  for north in -16_000..=16_000 by 1000 {
    for east in -16_000..=16_000 by 1000 {
      point = post.moved(east, north)
      if cluttered.prediction.scan.weather_in(point.area()).is_wet {
        expect Timeline.at(cluttered, point).countdown() == :rain_for(59)
      } else {
        expect Timeline.at(cluttered, point) == Timeline.at(clear, point)
      }
    }
  }
}

test "it isn't dry now under the tail of a shower that the newest grid still shows" {
  // The place is 100 m inside the last wet cell, which the forecast has moved on by 375 m.
  shower = Shower { start: at(53_500, 50_500), east: 500, north: 0 }
  expect Timeline.at(fresh_outlook([shower], []), at(49_100, 50_500)).countdown() == :dry_in(1)
}
