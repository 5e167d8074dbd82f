// The promises that are only tested, on drawn skies.
import random { Rng }
import vectors { Vec2, vec2 }
import ./radar { Radar }
import ./grid { Weather }
import ./samples { Echo, Shower, blinded, blinded_scan, noon, paced, wide_scans }
import ./skies { draw_echoes, draw_storm, fresh_outlook, outlook_of, post }

fn promised_minutes(outlook: Outlook) -> Int {
  if Timeline.at(outlook, post).countdown() is :rain_in(count) | :dry_for(count) {
    count
  } else {
    0
  }
}

test "echoes never win more than three dry minutes from a storm on its way" {
  set_time_limit(120s)
  var rng = random.new(each(0..20))
  storm = draw_storm(edit rng, each(100, 200, 500))
  (plain, cluttered) = (fresh_outlook([storm], []), fresh_outlook([storm], draw_echoes(edit rng)))
  expect promised_minutes(cluttered) <= promised_minutes(plain) + 3

  // Giving up on the storm would pass that, so it has to be followed too.
  velocity = cluttered.velocity_at(post) else panic("no motion was found")
  truth = vec2(F64(storm.east), F64(storm.north))
  expect (velocity - truth).length() < truth.length() / 10.0
}

test "echoes don't pass for the motion of a storm that has just formed" {
  var rng = random.new(each(0..20))
  storm = Shower { ..draw_storm(edit rng, 300), age: 0s }
  (plain, cluttered) = (fresh_outlook([storm], []), fresh_outlook([storm], draw_echoes(edit rng)))
  expect cluttered.velocity_at(post) is none
  expect promised_minutes(cluttered) <= promised_minutes(plain)
}

test "on a clear day, echoes are wet where they stand and change nothing elsewhere" {
  var rng = random.new(each(0..10))
  (clear, cluttered) = (fresh_outlook([], []), fresh_outlook([], draw_echoes(edit rng)))
  for north in -16_000..=16_000 by 1000 {
    for east in -16_000..=16_000 by 1000 {
      point = post.moved(east, north)
      if cluttered.prediction.scan.weather_in(point.area()).is_wet {
        expect Timeline.at(cluttered, point).countdown() == :rain_for(59)
      } else {
        expect Timeline.at(cluttered, point) == Timeline.at(clear, point)
      }
    }
  }
}

// `slowest` is in meters a minute. It takes `grids_needed` to be sure that such a storm moves.
table Sky     | slowest: Int | age: Duration | grids_needed: Int? {
  just_formed | 300          | 0s            | none
  slow        | 100          | 24h           | 7
  middling    | 200          | 24h           | 4
  fast        | 500          | 24h           | 2
}

// Returns the drawn skies in which echoes win more than three dry minutes. A longer run of seeds
// finds a few for every kind of echo. README.md says why, and how many.
fn broken_skies(grids: Size, draw: fn(edit Rng) -> List<Echo>) -> List<Text> {
  var broken = List<Text>()
  for sky in Sky.all {
    for seed in 0..10 {
      var rng = random.new(seed)
      storm = Shower { ..draw_storm(edit rng, sky.slowest), age: sky.age }
      outlook = fresh_outlook([storm], draw(edit rng), grids)
      plain = promised_minutes(fresh_outlook([storm], [], grids))
      cluttered = promised_minutes(outlook)
      if cluttered > plain + 3 { broken.push("{sky.name} {seed}: {plain} to {cluttered} min") }

      // Giving up on every storm would pass that.
      if sky.grids_needed is some(needed) and grids >= needed {
        expect outlook.velocity_at(post) is not none
      }
    }
  }

  broken
}

test "echoes win no more than three dry minutes while the folder is still filling" {
  set_time_limit(120s)
  expect broken_skies(each(1..=6), (edit rng) => draw_echoes(edit rng)) == []
}

test "echoes whose edges flicker win no more than three dry minutes" {
  set_time_limit(120s)
  expect broken_skies(each(2..=7), (edit rng) => skies.draw_ragged_echoes(edit rng)) == []
}

test "echoes that blink on and off win no more than three dry minutes, but in one known sky" {
  set_time_limit(120s)
  grids = each(2..=7)

  // On its own this storm wavers, and gets the careful rule. An echo that blinks at its edge gets
  // it followed, and it really comes in 42 minutes.
  known: List<Text> = if grids == 4 { ["slow 5: 1 to 42 min"] } else { [] }
  expect broken_skies(grids, (edit rng) => skies.draw_blinking_echoes(edit rng)) == known
}

// A cell is sampled at its center, which is up to this many meters from a place inside it.
const cell_error = 710.0

// The motion may be out by this share of the distance that the storm has come since its grid.
const motion_error = 0.04

fn position(point: Point) -> Vec2<F64> { vec2(F64(point.east), F64(point.north)) }

// Returns how many meters inside the real storm a spot is, or a negative number if it's outside.
// `benefit` is 1 to add all that the radar can be wrong by, and -1 to take it away.
fn depth(storm: Shower, spot: Vec2<F64>, time: Moment, benefit: F64) -> F64 {
  travel = vec2(F64(storm.east), F64(storm.north)).scale((time - noon).float_seconds() / 60.0)
  wet_radius = F64(storm.radius) * (1.0 - 2.0 / F64(storm.peak))
  error = cell_error + motion_error * travel.length()
  offset = spot - position(storm.start) - travel
  line = vec2(F64(storm.length.0), F64(storm.length.1))
  along = (offset.dot(line) / max(line.length_squared(), 1.0)).clamp(0.0, 1.0)
  wet_radius - (offset - line.scale(along)).length() + benefit * error
}

// Returns the earliest and the latest that someone could fairly be told that they'll meet the
// storm, in the `length` of time after `start`. `spot` says where they are by then.
fn true_meeting(
  storm: Shower,
  start: Moment,
  length: Duration,
  spot: fn(Duration) -> Vec2<F64>,
) -> (Duration?, Duration?) {
  times = List.filled_by(length / 1s + 1, second => 1s * second)
  (
    times.first_where(time => depth(storm, spot(time), start + time, 1.0) >= 0.0),
    times.first_where(time => depth(storm, spot(time), start + time, -1.0) >= 0.0),
  )
}

test "a countdown ends when the rain really comes, and the next one when it really goes" {
  set_time_limit(120s)
  var rng = random.new(each(0..15))
  storm = draw_storm(edit rng, each(100, 200, 400, 700))
  recent = Radar.new(wide_scans([storm]), post.area())
  for now in [noon + 45s, noon + 5m] {
    timeline = Timeline.at(recent.outlook(now, 15m) else panic("it's fresh"), post)
    (earliest, latest) = true_meeting(storm, now, 2h, _ => position(post))
    minutes = timeline.first_rain()?.start else panic("the storm was missed")
    expect earliest is some(time) and minutes >= time / 1m
    expect latest is some(time) and minutes <= time / 1m
    expect minutes == 0 or timeline.countdown() == :rain_in(minutes)

    for minute, weather in timeline.minutes {
      ends = [now + 1m * minute, now + 1m * (minute + 1)]
      if weather == :dry {
        expect ends.all(time => depth(storm, position(post), time, -1.0) < 0.0)
      } else if weather.is_wet {
        expect ends.any(time => depth(storm, position(post), time, 1.0) >= 0.0)
      }
    }
  }
}

// Draws lone storms, and checks each one's course, and every minute at 25 places around the post.
// Returns how many of the 20 were followed, since a short promise would pass the rest.
fn count_true_courses(spacing: skies.Spacing, draw: fn(edit Rng) -> Shower) -> Int {
  var followed = 0
  for seed in 0..20 {
    var rng = random.new(seed)
    storm = draw(edit rng)
    outlook = outlook_of(wide_scans([storm], minutes_ago: skies.draw_times(edit rng, spacing)))
    for index in 0..25 {
      place = post.moved((index % 5 - 2) * 2300, (index / 5 - 2) * 2300)
      for minute, weather in Timeline.at(outlook, place).minutes {
        if weather != :dry { continue }
        expect depth(storm, position(place), outlook.now + 1m * minute, -1.0) < 0.0
      }
    }

    velocity = outlook.velocity_at(post) else continue
    truth = vec2(F64(storm.east), F64(storm.north))
    expect (velocity - truth).length() <= motion_error * truth.length()
    followed += 1
  }

  followed
}

test "a lone storm has its true course, however its grids are spaced" {
  set_time_limit(120s)
  spacing = each(skies.Spacing.all)
  expect count_true_courses(spacing, (edit rng) => draw_storm(edit rng, rng.between(100, 400)))
    >= 19
}

test "a band has its true course, at any slant" {
  set_time_limit(120s)
  expect count_true_courses(each(skies.Spacing.all), (edit rng) => skies.draw_band(edit rng)) >= 19
}

test "a small, slow shower has its true course, or is taken for an echo and gets a short promise" {
  set_time_limit(120s)
  spacing = each(skies.Spacing.all)
  expect count_true_courses(spacing, (edit rng) => draw_storm(edit rng, 100, 1500, 3000)) >= 13
}

// Returns where a rider is, this long after setting off, without cutting the route into parts.
fn rider_at(route: Route, time: Duration) -> Vec2<F64> {
  corners = route.path.map(((east, north)) => vec2(F64(east), F64(north)))
  var meters = time.float_seconds() * F64(route.speed_kmh) / 3.6
  for leg in 1..corners.size {
    length = (corners[leg] - corners[leg - 1]).length()
    if meters < length { return corners[leg - 1].mix(corners[leg], meters / length) }
    meters -= length
  }

  corners[corners.size - 1]
}

test "a route is wet where the rider really meets the rain, and dry if they really miss it" {
  set_time_limit(120s)
  var rng = random.new(each(0..15))
  storm = draw_storm(edit rng, each(100, 200, 400, 700))
  outlook = fresh_outlook([storm], [])
  for route in town.example().routes {
    for delay in [0s, 10m, 25m] {
      ride = Trip.plan(outlook, route, :one_way, delay)
      (earliest, latest) = true_meeting(
        storm,
        outlook.now + delay,
        trip.duration_of(route, :one_way),
        time => { rider_at(route, time) },
      )

      if earliest is none { expect ride.is_dry() }
      if latest is some(time) {
        expect ride.first_rain() is some(met) and met.reached - delay <= time
      }

      if ride.first_rain() is some(met) {
        expect earliest is some(time) and met.left - delay >= time
      }
    }
  }
}

// Returns the earliest and the latest that a round trip could fairly be said to meet the storm.
fn true_round_trip(storm: Shower, route: Route, start: Moment) -> (Duration?, Duration?) {
  points = route.points().map(point => position(point))
  meters = List.filled_by(points.size - 1, leg => (points[leg + 1] - points[leg]).length()).sum()
  ride = Duration.from_ms((meters * 3600.0 / F64(route.speed_kmh)).to_int_clamped())
  whole = ride * 2 + 1m * route.stop_min
  true_meeting(storm, start, whole, time => {
    is_under_roof = route.shelter and ride < time < whole - ride
    if is_under_roof { vec2(1e9, 1e9) } else { rider_at(route, min(time, whole - time)) }
  })
}

test "round trips meet the rain when the rider really does, and no offer leads into it" {
  set_time_limit(120s)
  var offers = 0, stays = 0
  for seed in 0..40 {
    var rng = random.new(seed)
    storm = draw_storm(edit rng, rng.between(300, 600), 3000, 5000)
    outlook = fresh_outlook([storm], [])
    for saved in town.example().routes {
      route = Route { ..saved, stop_min: rng.between(0, 10), shelter: rng.chance(0.7) }
      ride = Trip.plan(outlook, route, :there_and_back, 0s)
      (earliest, latest) = true_round_trip(storm, route, outlook.now)
      if earliest is none { expect ride.is_dry() }
      if latest is some(time) {
        expect ride.first_rain() is some(met) and met.reached <= time
      }

      if ride.first_rain() is some(met) { expect earliest is some(time) and met.left >= time }

      if leaving.dry_window(leaving.departures(outlook, route, :there_and_back)) is some(window) {
        offers += 1
        for minute in window.first..=window.last {
          expect true_round_trip(storm, route, outlook.now + 1m * minute).1 is none
        }
      }

      if leaving.dry_stay(outlook, route, :there_and_back, 0s) is some(stop_min) {
        stays += 1
        expect true_round_trip(storm, Route { ..route, stop_min }, outlook.now).1 is none
      }
    }
  }

  // Offering nothing would pass that.
  expect offers >= 40 and stays >= 10
}

test "no clock time that's offered leads into the rain, at any second of the minute" {
  set_time_limit(120s)
  var later_offers = 0
  for seed in 0..40 {
    var rng = random.new(seed)
    storm = draw_storm(edit rng, rng.between(300, 600), 3000, 5000)
    recent = Radar.new(wide_scans([storm]), post.area())
    for route in town.example().routes {
      outlook = recent.outlook(noon + 1ms * rng.below(900_000), 15m) else panic("it's fresh")
      window = leaving.dry_window(leaving.departures(outlook, route, :one_way)) else continue
      if window.first > 0 { later_offers += 1 }

      offer = leaving.by_the_clock(outlook, route, :one_way, window)
      ride = trip.duration_of(route, :one_way)
      for minute in offer.first..=offer.last {
        start = max(outlook.now.round_down(1m) + 1m * minute, outlook.now)
        expect true_meeting(storm, start, ride, time => rider_at(route, time)).1 is none
      }
    }
  }

  expect later_offers >= 20
}

// Returns the worst that any of the outlooks has.
fn worst_of(outlooks: [Outlook], weather: fn(Outlook) -> Weather) -> Weather {
  outlooks.map(one => weather(one)).max_by(one => Int(one)) else panic("there's an outlook")
}

// Checks every minute at the post, every part of every route, and the map's frames.
fn expect_the_worst_of(alone: [Outlook], together: Outlook) {
  for minute, weather in Timeline.at(together, post).minutes {
    expect weather
      == worst_of(alone, one => one.weather(post.area(), 1m * minute, 1m * (minute + 1)))
  }

  for route in town.example().routes {
    for at in Trip.plan(together, route, :one_way, advice.wait).stretches {
      expect at.weather == worst_of(alone, one => one.weather(at.part.area(), at.reached, at.left))
    }
  }

  for time in [noon + 5m, noon + 30m, noon + 60m] {
    for north in -30_000..30_000 by 2000 {
      for east in -30_000..30_000 by 2000 {
        area = post.moved(east, north).area()
        expect together.prediction.during(area, time, time)
          == worst_of(alone, one => one.prediction.during(area, time, time))
      }
    }
  }
}

test "separate rain is forecast just as it would be alone, and so is what the radar can't see" {
  set_time_limit(120s)
  var rng = random.new(each(0..12))
  (showers, pace) = (skies.draw_separate_rain(edit rng, rng.between(2, 4)), each(5, 10, 15))
  spot = post.moved(rng.between(-15_000, 15_000), rng.between(-15_000, 15_000))
  alone = showers.map(one => outlook_with(spot, [one], pace))
  expect_the_worst_of(alone, outlook_with(spot, showers, pace))
}

test "drizzle that can only be followed all together is forecast just as it would be alone" {
  set_time_limit(120s)
  var rng = random.new(each(0..8))
  (drizzle, pace) = (skies.draw_drizzle(edit rng), each(5, 10, 15))
  storm = skies.draw_storm_apart(edit rng, drizzle)
  alone = [
    outlook_of(paced(wide_scans(drizzle), pace)),
    outlook_of(paced(wide_scans([storm]), pace)),
  ]
  expect_the_worst_of(alone, outlook_of(paced(wide_scans(drizzle + [storm]), pace)))
}

fn outlook_with(blind_spot: Point, showers: [Shower], pace: Int) -> Outlook {
  area = blind_spot.area().grown(1000)
  outlook_of(blinded(paced(wide_scans(showers), pace), area))
}

test "among separate rain, a countdown ends when the first of it really comes" {
  set_time_limit(120s)
  var rng = random.new(each(100..120))
  showers = skies.draw_separate_rain(edit rng, rng.between(2, 5))
  outlook = outlook_of(paced(wide_scans(showers), each(5, 10, 15)))
  meetings = showers.map(one => true_meeting(one, outlook.now, 2h, _ => position(post)))
  minutes = Timeline.at(outlook, post).first_rain()?.start else panic("the shower was missed")
  expect meetings.filter_map(one => one.0).min() is some(earliest) and minutes >= earliest / 1m
  expect meetings.filter_map(one => one.1).min() is some(latest) and minutes <= latest / 1m
}

test "a shower keeps its course 5 km from a storm that's twenty times as wide" {
  set_time_limit(120s)
  var rng = random.new(each(0..4))
  (shower, other) = (draw_storm(edit rng, 300, 3000, 3000), draw_storm(edit rng, 300))
  side = vec2(F64(shower.north - other.north), F64(other.east - shower.east)).normalize_or_zero()
  offset = side.scale(68_000.0)
  start = shower.start.moved(offset.x.to_int_clamped(), offset.y.to_int_clamped())
  (storm, pace) = (Shower { ..other, start, radius: 60_000 }, each(5, 10, 15))
  alone = [shower, storm].map(one => outlook_of(paced(wide_scans([one]), pace)))
  expect_the_worst_of(alone, outlook_of(paced(wide_scans([shower, storm]), pace)))
}

test "a shower that the radar has lost sight of is never promised away, however long ago that was" {
  set_time_limit(120s)
  var rng = random.new(each(0..8))
  showers = skies.draw_separate_rain(edit rng, rng.between(1, 3))
  (shower, seen) = (showers[0], paced(wide_scans(showers), each(5, 10, 15)))
  latest = true_meeting(shower, noon + 45s, 2h, _ => position(post)).1 else panic("it's coming")

  // It takes two grids to show its motion.
  for first_hidden in 2..seen.size {
    hidden = seen[first_hidden..].map(scan => {
      Frozen.of(
        blinded_scan(scan.value, shower.center(scan.time).area().grown(shower.radius + 1000))
      )
    })

    expect promised_minutes(outlook_of(seen[..first_hidden] + hidden)) <= latest / 1m
  }
}
