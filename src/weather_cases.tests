// Skies that are hard to forecast, each from its grids to what the example town's screen says.
import ./samples { Echo, Shower, at, blinded, masts, near_shower, paced, small_scans, wide_scans }
import ./screens { Display, at_the_post, cells, is_about }

// ---- Still echoes

const storm = Shower { start: at(30_500, 50_500), east: 500, north: 0, radius: 8000, peak: 200 }

const still_shower = Shower {
  start: at(49_500, 50_500),
  east: 0,
  north: 0,
  radius: 4000,
  peak: 200,
}

fn expect_the_storm(echoes: [Echo]) {
  screen = Display.example(wide_scans([storm], echoes)).press()
  expect is_about(at_the_post(screen), "rain in N min", 22)
  expect screen.contains("rain moving E at 30 km/h")
  expect cells(screen, "Market, 14 min")[2] == "NO, more rain then"
}

test "still echoes don't hide a storm" {
  expect_the_storm([])
  expect_the_storm(masts())
}

test "rows of echoes don't hide a storm" {
  north = List.filled_by(5, i => Echo { at: at(36_500 + 4000 * i, 60_500) })
  south = List.filled_by(4, i => Echo { at: at(38_500 + 6000 * i, 39_500) })
  expect_the_storm(masts() + north + south)
}

test "echoes that flicker don't hide a storm" { expect_the_storm(masts([120, 80])) }

test "slow rain is followed among echoes" {
  slow = Shower { ..storm, start: at(38_500, 50_500), east: 100 }
  expect is_about(
    at_the_post(Display.example(wide_scans([slow], masts())).press()),
    "rain in N min",
    34,
  )
}

test "a storm that has just formed could go any way, with or without echoes" {
  screen = Display.example(
    wide_scans([Shower { ..storm, age: 0s }], if each(false, true) { masts() } else { [] })
  ).press()
  expect at_the_post(screen) == "dry for 6+ min"
}

test "echoes alone read as a clear sky" {
  screen = Display.example(wide_scans([], if each(false, true) { masts() } else { [] })).press()
  expect at_the_post(screen) == "dry for 38+ min"
  expect cells(screen, "Market, 14 min")[1] == "dry all the way"
}

test "a shower that stands still is never said to end, whatever else moves" {
  passing = Shower { ..storm, start: at(40_500, 72_500) }
  showers: [Shower] = if each(false, true) { [still_shower, passing] } else { [still_shower] }

  // If its strength never changed, the folder would leave out its grids as repeats.
  screen = Display.example(wide_scans(showers, [
    Echo { at: still_shower.start, rates: [200, 220] },
  ])).press()
  expect at_the_post(screen) == "wet for 59+ min"
}

test "a slow shower isn't said to stay for an hour because two grids have the same outline" {
  slow = Shower { ..still_shower, east: 100, radius: 1250 }
  scans = small_scans([slow], [2, 0])
  expect at_the_post(Display.example(scans).press()) == "wet for 14+ min"
}

// ---- Separate storms

// The shower is heading for the post, and the storm passes to the north of it.
const coming_shower = Shower { ..near_shower, start: at(36_500, 50_500) }

const passing_storm = Shower {
  start: at(47_500, 68_500),
  east: 450,
  north: 250,
  radius: 8000,
  peak: 200,
}

// Returns the screen for grids that are 5, 10 and 15 minutes apart, each in a run of its own.
fn screen_at_each_pace(showers: [Shower], echoes: [Echo] = []) -> Text {
  Display.example(paced(wide_scans(showers, echoes), each(5, 10, 15))).press()
}

test "a storm that passes by doesn't hide a shower that's coming" {
  screen = screen_at_each_pace(
    if each(false, true) { [coming_shower, passing_storm] } else { [coming_shower] }
  )
  expect is_about(at_the_post(screen), "rain in N min", 20)

  market = cells(screen, "Market, 14 min")
  expect any tenths in 43..=53 {
    market[1].starts_with("rain at km {tenths / 10}.{tenths % 10}")
  }

  expect market[2] == "NO, more rain then"
}

test "a storm that passes by raises no warning" {
  screen = screen_at_each_pace([passing_storm])
  expect at_the_post(screen) == "dry for 59+ min"
  expect cells(screen, "Market, 14 min")[2] == "no need, dry either time"
}

test "a shower and a storm that pass on either side raise no warning" {
  southern = Shower { ..coming_shower, start: at(36_500, 43_500) }
  expect at_the_post(screen_at_each_pace([southern, passing_storm])) == "dry for 59+ min"
}

test "a slow storm doesn't hold back a fast shower" {
  screen = screen_at_each_pace([
    Shower { ..coming_shower, start: at(30_500, 50_500), east: 800 },
    Shower { ..passing_storm, start: at(44_500, 67_500), east: 300, north: 0 },
  ])
  expect is_about(at_the_post(screen), "rain in N min", 19)
  expect cells(screen, "Market, 14 min")[2] == "NO, go now"
}

test "of two storms that are coming, the countdown is to the first" {
  second = Shower { ..passing_storm, start: at(49_500, 25_500), east: 0, north: 500 }
  expect is_about(at_the_post(screen_at_each_pace([second])), "rain in N min", 33)
  expect is_about(at_the_post(screen_at_each_pace([coming_shower, second])), "rain in N min", 20)
}

test "a shower keeps its course among a storm and still echoes" {
  echoes =
    [at(56_500, 56_500), at(46_500, 42_500), at(58_500, 44_500)].map(spot => Echo { at: spot })
  expect is_about(
    at_the_post(screen_at_each_pace([coming_shower, passing_storm], echoes)),
    "rain in N min",
    20,
  )
}

test "light, scattered showers keep their course beside a storm" {
  scattered = List.filled_by(9, index => Shower {
    ..coming_shower,
    start: at(38_500 - index / 3 * 6000 - index % 3 * 1000, 44_500 + index % 3 * 6000),
    radius: 1900,
    peak: 10,
  })

  northern = Shower { ..passing_storm, start: at(47_500, 88_500), east: 0 }
  screen = screen_at_each_pace(if each(false, true) { scattered + [northern] } else { scattered })
  expect is_about(at_the_post(screen), "rain in N min", 20)
}

test "a blind spot on a shower's way cuts the promise short, whatever passes by" {
  showers: [Shower] = if each(false, true) {
    [coming_shower, passing_storm]
  } else {
    [coming_shower]
  }

  scans = blinded(paced(wide_scans(showers), each(5, 10, 15)), at(44_500, 50_500).area())
  answer = at_the_post(Display.example(scans).press())
  expect any first in 5..=11 {
    any last in 17..=23 { answer == "rain in {first}-{last} min" }
  }
}

test "a blind spot that a shower went into ten minutes ago cuts the promise short" {
  spot = samples.between(at(28_000, 46_000), at(41_999, 54_999))
  northern = Shower { ..passing_storm, start: at(47_500, 78_500), east: 0 }
  scans = blinded(paced(wide_scans([coming_shower, northern]), each(5, 10)), spot)

  // The shower comes in 20 minutes, and the near edge of the blind spot in 15.
  answer = at_the_post(Display.example(scans).press())
  expect any minutes in 11..=17 { answer == "dry for {minutes}+ min" }
}

// ---- A lone storm's course

test "just after an outage, a shower has its true countdown" {
  (start, east, north, radius, minutes) = each(
    (at(43_200, 45_200), 250, 150, 3000, 17),
    (at(45_700, 47_000), 200, 50, 3000, 11),
    (at(42_700, 47_300), 200, 50, 5000, 12),
  )
  showers = [Shower { start, east, north, radius, peak: 200 }]
  screen = Display.example(wide_scans(showers, minutes_ago: [30, 29, 28, 27, 26, 25, 1, 0])).press()
  expect is_about(at_the_post(screen), "rain in N min", minutes)
}

test "a slanting band has its true speed, as it comes" {
  band = Shower {
    start: at(62_600, 40_000),
    length: (2600, 30_000),
    east: -450,
    north: 420,
    radius: 4000,
    peak: 200,
  }

  screen = Display.example(wide_scans([band], corner: at(-7000, -7000))).press()
  expect screen.contains("rain moving NW at 37 km/h")
    and is_about(at_the_post(screen), "rain in N min", 21)
}

test "a slanting band has its true speed, as it goes" {
  band = Shower {
    start: at(37_000, 53_500),
    length: (30_000, 2500),
    east: -450,
    north: -150,
    radius: 5000,
    peak: 200,
  }

  screen = Display.example(wide_scans([band])).press()
  expect screen.contains("rain moving W at 28 km/h")
    and is_about(at_the_post(screen), "wet for N min", 50)
}

test "a small, slow shower has its true countdown" {
  (start, east, north, radius, pace, words, minutes) = each(
    (at(47_400, 48_200), 120, 100, 1500, 2, "rain in N min", 9),
    (at(47_400, 48_200), 120, 100, 1500, 5, "rain in N min", 9),
    (at(47_300, 48_900), 100, 50, 1800, 2, "rain in N min", 5),
    (at(47_700, 50_000), 110, 0, 2500, 5, "wet for N min", 40),
  )
  times = List.filled_by(30 / pace + 1, turn => 30 - pace * turn)
  screen = Display.example(
    wide_scans([Shower { start, east, north, radius, peak: 200 }], minutes_ago: times)
  ).press()
  expect is_about(at_the_post(screen), words, minutes)
}
