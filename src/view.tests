import zone { Offset, Zone }
import ./geometry { Area }
import ./samples {
  Echo, Shower, at, blinded, eastbound, masts, near_shower, noon, northbound, paced, small_scans,
  wide_scans,
}
import ./screens {
  Display, Strip, at_the_post, cells, down, has_any, has_prediction, is_about, left, line_with,
  map_part, market, right, strip_on, up,
}
import ./town { Place, Route }

test "the screen opens on the newest grid, over the named neighborhoods" {
  screen = Display.testville().press()
  expect screen.contains("OBSERVED 12:00 now") and screen.contains("rain moving E at 30 km/h")
  expect screen.contains("Westside") and screen.contains("Eastside")
}

test "every frame of the loop is marked as observed or as forecast, and never as both" {
  var display = Display.testville()
  display.setup.town.routes = []           // A route would cover the shower's core.
  _ = display.press("z" + left.repeat(3))  // Only the wide map has the shower in every frame.
  for minute in -15..=60 by 5 {
    screen = map_part(display.press())
    expect screen.contains("OBSERVED") == (minute <= 0) and screen.contains("┃") == (minute <= 0)
    expect screen.contains("FORECAST") == (minute > 0) and screen.contains("╎") == (minute > 0)
    expect has_any(screen, ["░░", "▒▒", "▓▓"]) == (minute <= 0)
    if minute <= 0 { expect not has_any(screen, ["//", "XX", "##"]) }
    if 0 < minute <= 30 { expect screen.contains("##") }
    _ = display.press(right)
  }
}

test "the loop plays by itself, and starts again a minute after a pause" {
  var display = Display.testville()
  _ = display.press()
  expect display.wait(1s).contains("OBSERVED 12:00")
  expect display.wait(1s).contains("FORECAST 12:05 in 5 min")
  expect display.wait(600ms).contains("FORECAST 12:10")
  expect display.press("n").contains("OBSERVED 12:00 now")
  expect display.wait(59s).contains("paused")
  expect not display.wait(1s).contains("paused")
}

test "a forecast frame goes when its grid is too old" {
  var display = Display.testville()
  expect display.press(right.repeat(6)).contains("FORECAST 12:30")
  display.now += 16m
  expect display.press().contains("OBSERVED 12:00 16 min ago")
  for _ in 0..20 { expect not display.press(right).contains("FORECAST") }
}

test "with no grids, the map is unknown" {
  screen = Display.testville([]).press()
  expect screen.contains("NO RADAR") and screen.contains("??????")
}

test "each place counts down, and Tab shows the next one large" {
  var display = Display.testville()
  screen = display.press()
  expect line_with(screen, "A Post").ends_with("rain in 21 min")
  expect line_with(screen, "B Mill").ends_with("wet for 15 min")
  expect screen.contains("▀▀█ ▀█   MIN UNTIL RAIN")
  expect display.press("\t").contains("▀█  █▀▀  MIN UNTIL DRY")
  expect line_with(display.wait(10m), "A Post").ends_with("rain in 11 min")
}

test "countdowns disappear once the newest grid is too old" {
  var display = Display.testville()
  expect display.wait(15m).contains("rain in 6 min")

  screen = display.wait(1s)
  expect screen.contains("RADAR OUT OF DATE")
  expect not has_any(screen.lower_ascii(), ["min until", "rain in", "dry", "forecast"])
  expect line_with(screen, "A Post").ends_with("Post")
}

test "places that don't fit are on further pages" {
  var display = Display.testville()
  display.setup.town.places = List.filled_by(40, i => Place { name: "Stop {i + 1}", at: (0, 0) })
  expect display.press().contains("of 40, Tab for more")
  expect display.press("\t".repeat(39)).contains("+ Stop 40")
}

test "each route says where its rain is, and whether waiting would help" {
  screen = Display.testville().press()
  expect cells(screen, "Mill Road")
    == ["▸ Mill Road, 14 min", "rain at km 7.0, Westside", "no, about as wet"]
  expect cells(screen, "Lane") == ["Lane, 5 min", "dry all the way", "no need, dry either time"]
  expect cells(screen, "Far") == ["Far, 90 min", "unknown at km 6.0, Eastside", "can't tell"]
}

test "a route doesn't pass over unknown road on the way to its rain" {
  spot = at(38_500, 30_500).area()
  screen = Display.testville(blinded(small_scans([eastbound]), spot)).press()
  expect cells(screen, "Mill Road")[1] == "unknown, then rain at km 7.0"
  expect line_with(screen, "@ now").ends_with(" unknown, then rain at km 7.0, 7 min in")
}

test "the advice changes as the shower comes and goes" {
  var display = Display.testville()
  display.setup.max_age = 60m
  expect cells(display.wait(12m), "Lane")[1..] == ["dry all the way", "NO, go now"]
  expect cells(display.wait(26m), "Lane")[1..] == ["rain at start, Eastside", "YES, it's dry then"]
}

// It's moderate in its middle, which is over the lane at 12:33, and light for a long way around.
const broad_rain = Shower { ..eastbound, radius: 12_000, peak: 40 }

fn advice_on_the_lane(showers: [Shower], blind_spot: Area) -> Text {
  var display = Display.testville(blinded(small_scans(showers), blind_spot))
  display.setup.max_age = 60m
  cells(display.wait(33m), "Lane")[2]
}

test "light rain doesn't make a later trip known where the radar can't see the road" {
  expect advice_on_the_lane([broad_rain], at(60_000, 60_000).area()) == "YES, less rain then"
  expect advice_on_the_lane([broad_rain], at(41_500, 30_500).area()) == "can't tell"
}

test "a later trip isn't known where another storm's course comes out of a blind spot" {
  southward = Shower { start: at(55_000, 50_000), east: 0, north: -400 }
  spot = samples.between(at(39_000, 47_000), at(44_000, 52_000))
  expect advice_on_the_lane([broad_rain], spot) == "YES, less rain then"
  expect advice_on_the_lane([broad_rain, southward], spot) == "can't tell"
}

test "the chosen route is shown from end to end, for both departures" {
  var display = Display.testville()
  _ = display.wait(12m)
  screen = display.press(down)
  expect line_with(screen, "@ now") == "@ now       {"─".repeat(24)} dry all the way"
  expect line_with(screen, "in 10 min ").ends_with("rain at start, Eastside")
  expect display.press("l").contains("@ in 10 min")
  expect display.press(up + up).contains("▸ Far")
}

test "the later trip is the one that a rider gets by waiting ten minutes" {
  var display = Display.testville()
  later = line_with(display.press(), "  in 10 min ").trim_prefix("in 10 min ")
  expect later.contains("rain at km")
  expect line_with(display.wait(10m), "@ now").trim_prefix("@ now").trim() == later
}

test "the rider is on the map only in forecast frames, while on the road" {
  var display = Display.testville()
  expect not map_part(display.press()).contains("@")
  expect map_part(display.press(right)).contains("@")
  expect not map_part(display.press("l")).contains("@")
  expect map_part(display.press(right.repeat(3))).contains("@")
}

test "help opens with ?, and closes with Esc or after a minute" {
  var display = Display.testville()
  expect display.press("?").contains("doesn't mean dry")
  expect not display.press("\x1b").contains("doesn't mean dry")
  expect display.press("?").contains("doesn't mean dry")
  expect not display.wait(60s).contains("doesn't mean dry")
}

const storm = Shower { start: at(30_500, 50_500), east: 500, north: 0, radius: 8000, peak: 200 }

const still_shower = Shower {
  start: at(49_500, 50_500),
  east: 0,
  north: 0,
  radius: 4000,
  peak: 200,
}

fn expect_the_storm(echoes: [Echo]) {
  screen = Display.example(wide_scans([storm], echoes)).press()
  expect is_about(at_the_post(screen), "rain in N min", 22)
  expect screen.contains("rain moving E at 30 km/h")
  expect cells(screen, "Market, 14 min")[2] == "NO, more rain then"
}

test "still echoes don't hide a storm" {
  expect_the_storm([])
  expect_the_storm(masts())
}

test "rows of echoes don't hide a storm" {
  north = List.filled_by(5, i => Echo { at: at(36_500 + 4000 * i, 60_500) })
  south = List.filled_by(4, i => Echo { at: at(38_500 + 6000 * i, 39_500) })
  expect_the_storm(masts() + north + south)
}

test "echoes that flicker don't hide a storm" { expect_the_storm(masts([120, 80])) }

test "slow rain is followed among echoes" {
  slow = Shower { ..storm, start: at(38_500, 50_500), east: 100 }
  expect is_about(
    at_the_post(Display.example(wide_scans([slow], masts())).press()),
    "rain in N min",
    34,
  )
}

test "a storm that has just formed could go any way, with or without echoes" {
  screen = Display.example(
    wide_scans([Shower { ..storm, age: 0s }], if each(false, true) { masts() } else { [] })
  ).press()
  expect at_the_post(screen) == "dry for 6+ min"
}

test "echoes alone read as a clear sky" {
  screen = Display.example(wide_scans([], if each(false, true) { masts() } else { [] })).press()
  expect at_the_post(screen) == "dry for 38+ min"
  expect cells(screen, "Market, 14 min")[1] == "dry all the way"
}

test "a shower that stands still is never said to end, whatever else moves" {
  passing = Shower { ..storm, start: at(40_500, 72_500) }
  showers: [Shower] = if each(false, true) { [still_shower, passing] } else { [still_shower] }

  // If its strength never changed, the folder would leave out its grids as repeats.
  screen = Display.example(wide_scans(showers, [
    Echo { at: still_shower.start, rates: [200, 220] },
  ])).press()
  expect at_the_post(screen) == "wet for 59+ min"
}

test "a slow shower isn't said to stay for an hour because two grids have the same outline" {
  slow = Shower { ..still_shower, east: 100, radius: 1250 }
  scans = small_scans([slow], [2, 0])
  expect at_the_post(Display.example(scans).press()) == "wet for 14+ min"
}

// The shower is heading for the post, and the storm passes to the north of it.
const coming_shower = Shower { ..near_shower, start: at(36_500, 50_500) }

const passing_storm = Shower {
  start: at(47_500, 68_500),
  east: 450,
  north: 250,
  radius: 8000,
  peak: 200,
}

// Returns the screen for grids that are 5, 10 and 15 minutes apart, each in a run of its own.
fn screen_at_each_pace(showers: [Shower], echoes: [Echo] = []) -> Text {
  Display.example(paced(wide_scans(showers, echoes), each(5, 10, 15))).press()
}

test "a storm that passes by doesn't hide a shower that's coming" {
  screen = screen_at_each_pace(
    if each(false, true) { [coming_shower, passing_storm] } else { [coming_shower] }
  )
  expect is_about(at_the_post(screen), "rain in N min", 20)

  market = cells(screen, "Market, 14 min")
  expect any tenths in 43..=53 {
    market[1].starts_with("rain at km {tenths / 10}.{tenths % 10}")
  }

  expect market[2] == "NO, more rain then"
}

test "a storm that passes by raises no warning" {
  screen = screen_at_each_pace([passing_storm])
  expect at_the_post(screen) == "dry for 59+ min"
  expect cells(screen, "Market, 14 min")[2] == "no need, dry either time"
}

test "a shower and a storm that pass on either side raise no warning" {
  southern = Shower { ..coming_shower, start: at(36_500, 43_500) }
  expect at_the_post(screen_at_each_pace([southern, passing_storm])) == "dry for 59+ min"
}

test "a slow storm doesn't hold back a fast shower" {
  screen = screen_at_each_pace([
    Shower { ..coming_shower, start: at(30_500, 50_500), east: 800 },
    Shower { ..passing_storm, start: at(44_500, 67_500), east: 300, north: 0 },
  ])
  expect is_about(at_the_post(screen), "rain in N min", 19)
  expect cells(screen, "Market, 14 min")[2] == "NO, go now"
}

test "of two storms that are coming, the countdown is to the first" {
  second = Shower { ..passing_storm, start: at(49_500, 25_500), east: 0, north: 500 }
  expect is_about(at_the_post(screen_at_each_pace([second])), "rain in N min", 33)
  expect is_about(at_the_post(screen_at_each_pace([coming_shower, second])), "rain in N min", 20)
}

test "a shower keeps its course among a storm and still echoes" {
  echoes =
    [at(56_500, 56_500), at(46_500, 42_500), at(58_500, 44_500)].map(spot => Echo { at: spot })
  expect is_about(
    at_the_post(screen_at_each_pace([coming_shower, passing_storm], echoes)),
    "rain in N min",
    20,
  )
}

test "light, scattered showers keep their course beside a storm" {
  scattered = List.filled_by(9, index => Shower {
    ..coming_shower,
    start: at(38_500 - index / 3 * 6000 - index % 3 * 1000, 44_500 + index % 3 * 6000),
    radius: 1900,
    peak: 10,
  })

  northern = Shower { ..passing_storm, start: at(47_500, 88_500), east: 0 }
  screen = screen_at_each_pace(if each(false, true) { scattered + [northern] } else { scattered })
  expect is_about(at_the_post(screen), "rain in N min", 20)
}

test "a blind spot on a shower's way cuts the promise short, whatever passes by" {
  showers: [Shower] = if each(false, true) {
    [coming_shower, passing_storm]
  } else {
    [coming_shower]
  }

  scans = blinded(paced(wide_scans(showers), each(5, 10, 15)), at(44_500, 50_500).area())
  answer = at_the_post(Display.example(scans).press())
  expect any first in 5..=11 {
    any last in 17..=23 { answer == "rain in {first}-{last} min" }
  }
}

test "a blind spot that a shower went into ten minutes ago cuts the promise short" {
  spot = samples.between(at(28_000, 46_000), at(41_999, 54_999))
  northern = Shower { ..passing_storm, start: at(47_500, 78_500), east: 0 }
  scans = blinded(paced(wide_scans([coming_shower, northern]), each(5, 10)), spot)

  // The shower comes in 20 minutes, and the near edge of the blind spot in 15.
  answer = at_the_post(Display.example(scans).press())
  expect any minutes in 11..=17 { answer == "dry for {minutes}+ min" }
}

// It passes south of the example town's roads.
const southern_shower = Shower { ..near_shower, start: at(36_500, 40_500) }

// It passes over the market while a rider who leaves now is stopped there.
const market_shower = Shower { ..near_shower, start: at(30_500, 50_500) }

test "r switches every route to there and back, and back again" {
  var display = Display.example(wide_scans([northbound]))
  one_way = display.press()
  expect market(one_way)[..2] == ["▸ Market, 14 min", "dry all the way"]
  expect one_way.contains("  ROUTE  ") and not one_way.contains("THERE AND BACK")

  both = display.press("r")
  expect any tenths in 27..=37 {
    rain = "rain on way back, km {tenths / 10}.{tenths % 10}"
    market(both) == ["▸ Market, 29 min", rain, "YES, less rain then"]
  }

  expect both.contains("  THERE AND BACK  ") and not both.contains("ROUTE")
  expect both.contains("Hospital, 34 min")
  expect line_with(both, "@ now").ends_with(" {market(both)[1]}, 20 min in")
  expect display.press("r") == one_way
}

test "the map shows the rain of the way back, on road that was dry going out" {
  var display = Display.example(wide_scans([northbound]))
  expect not map_part(display.press()).contains("*")
  expect map_part(display.press("r")).contains("***")
}

// Returns the map's column that the rider is in.
fn rider_column(screen: Str) -> Int? {
  tui.display_width(
    (try map_part(screen).lines().first_where(line => line.contains("@"))).cut('@').0
  )
}

test "the rider waits at the stop, and then rides back" {
  var display = Display.example(wide_scans([southern_shower])).with_stop(15)
  _ = display.press("r")
  columns = List.filled_by(9, _ => rider_column(display.press(right)))
  [some(a), some(b), some(c), some(d), some(e), some(f), some(g), some(h), none] =
    columns else panic("the rider was at {columns.filter_map(one => one)}")
  expect a > b > c and c == d == e and e <= f < g < h
}

test "a shower at the stop only matters without shelter" {
  open = Display.example(wide_scans([market_shower])).with_stop(25).press("r")
  expect market(open)[..2] == ["▸ Market, 52 min", "rain at the stop"]
  expect strip_on(open, :leave).words == "no dry start found"

  sheltered = Display.example(wide_scans([market_shower])).with_stop(25, shelter: true).press("r")
  expect market(sheltered) == ["▸ Market, 52 min", "dry all the way", "NO, go now"]

  Strip { marks, words } = strip_on(sheltered, :leave)
  plus = if marks.replace("─", "").starts_with("?") { "+" } else { "" }
  expect is_about(words, "dry if you leave within N{plus} min", 8)
}

test "a stop of no minutes has no weather" {
  var display = Display.example(wide_scans([market_shower])).with_stop(0)
  expect display.press("r").contains("Market, 27 min")
  for _ in 0..14 {
    screen = display.wait(1m)
    expect not market(screen)[1].contains("at the stop")
  }
}

test "a round trip is unknown from where it outlasts the forecast" {
  (stop_min, shelter, words) = each(
    (40, false, "unknown on way back, km 3.1"),
    (60, false, "unknown at the stop"),
    (60, true, "unknown on way back, km 5.5"),
  )
  var display = Display.example(wide_scans([southern_shower])).with_stop(stop_min, shelter)
  expect market(display.press("r"))[1..] == [words, "can't tell"]
  expect strip_on(display.press(), :leave).words == "no dry start found"
    and not display.press().contains("stay")

  display.now = noon + 16m
  for _ in 0..2 {
    screen = display.press("r")
    expect market(screen)[1..] == ["not known"] and not has_prediction(screen)
  }
}

test "the chosen route says how long leaving stays dry" {
  var display = Display.example(wide_scans([northbound]))
  expect is_about(strip_on(display.press(), :leave).words, "dry if you leave within N min", 10)

  // The road to the hospital leads away from the shower, which gets to the post in 19 minutes.
  expect is_about(strip_on(display.press(down), :leave).words, "dry if you leave within N min", 18)
}

test "the chosen route says when leaving will be dry again, if the forecast goes that far" {
  var display = Display.example(wide_scans([near_shower])).with_stop(15)
  screen = display.press()
  expect any tenths in 14..=24 {
    market(screen)[1..] == ["rain at km {tenths / 10}.{tenths % 10}, Old Town", "no, about as wet"]
  }

  expect is_about(strip_on(screen, :leave).words, "dry if you leave in N-30+ min", 19)

  Strip { marks, words } = strip_on(display.press("r"), :leave)
  wet = marks.trim_chars("?")
  expect marks.size == 31 and marks.starts_with(wet) and 16 <= wet.size <= 22
  expect wet.trim_chars(ascii_set("/X#")) == "" and words == "no dry start found"
}

test "under a clear sky, the dry departures end in unknown ones" {
  var display = Display.example(wide_scans([]))
  for (key, minutes) in [("", 22), ("r", 10)] {
    screen = display.press(key)
    expect market(screen)[1..] == ["dry all the way", "no need, dry either time"]

    Strip { marks, words } = strip_on(screen, :leave)
    expect is_about(words, "dry if you leave within N+ min", minutes) and marks.ends_with("?")
  }
}

test "each departure's mark is the trip that a rider gets by waiting that long" {
  var display = Display.example(wide_scans([northbound]))
  display.setup.max_age = 60m
  for mark in strip_on(display.press(each("", "r")), :leave).marks.chars {
    now = market(display.press())[1]
    expect (mark == '─') == (now == "dry all the way")
    expect (mark is '/' | 'X' | '#') == now.contains("rain")
    _ = display.wait(1m)
  }
}

test "a rider with shelter is told how long to stay, and nothing else changes" {
  open = Display.example(wide_scans([northbound])).press("r")
  expect not open.contains("stay")

  var display = Display.example(wide_scans([northbound])).with_stop(shelter: true)
  expect not display.press().contains("stay")

  screen = display.press("r")
  expect is_about(strip_on(screen, :now).words, "rain on way back, dry if you stay N min", 22)
  expect is_about(strip_on(screen, :later).words, "rain on way back, dry if you stay N min", 12)
  expect market(screen)[..2] == market(open)[..2] and map_part(screen) == map_part(open)
}

test "the key line and the help have r, and fit" {
  var display = Display.testville()
  expect line_with(display.press(), "r return").ends_with("q quit")

  screen = display.press("?")
  expect screen.contains("there and back") and screen.contains("hasn't formed yet")
}

test "the help has t, and all of each line fits" {
  screen = Display.testville().press("?")
  expect screen.contains("t      leave by the clock, or minutes")
  expect screen.contains("step through its frames") and screen.contains("close this page")
}

const five_past_two = noon + 125m

test "t switches the line that says when to leave between minutes and the clock" {
  var display = Display.example(wide_scans([northbound]), five_past_two, age: 0s)
  before = display.press()
  expect strip_on(before, :leave).words == "dry if you leave within 11 min"
  expect strip_on(display.press("t"), :leave).words == "dry if you leave by 14:16"
  expect strip_on(display.press("r"), :leave).words == "no dry start found"
  expect strip_on(display.press("r"), :leave).words == "dry if you leave by 14:16"
  expect strip_on(display.press(down), :leave).words.starts_with("dry if you leave by 14:2")
  expect display.press(up + "t") == before
}

test "a later window has two clock times, one way and there and back" {
  var display = Display.example(wide_scans([near_shower]), five_past_two, age: 0s)
  expect strip_on(display.press(each("", "r")), :leave).words == "dry if you leave in 20-30+ min"
  expect strip_on(display.press("t"), :leave).words == "dry if you leave 14:25-14:35+"
}

test "a gap between two showers has two clock times" {
  showers = [44_500, 26_500].map(east => Shower { ..near_shower, start: at(east, 50_500) })
  var display = Display.example(wide_scans(showers), five_past_two, age: 0s)
  expect strip_on(display.press(), :leave).words == "dry if you leave in 16-18 min"
  expect strip_on(display.press("t"), :leave).words == "dry if you leave 14:21-14:23"
}

test "the times to leave go past midnight with no date" {
  late = noon + 11h + 35m
  screen = Display.example(wide_scans([near_shower]), late, age: 0s).press("t")
  expect strip_on(screen, :leave).words == "dry if you leave 23:55-00:05+"
}

test "the times to leave are in the top line's zone" {
  var display = Display.example(wide_scans([near_shower]), five_past_two, age: 0s)
  display.setup.zone = Zone.from_changes(Offset { seconds: 3 * 3600, name: "EAT" }, [])
  screen = display.press("t")
  expect screen.starts_with("17:05 ")
    and strip_on(screen, :leave).words == "dry if you leave 17:25-17:35+"
}

test "the first time to leave doesn't slip back into the rain as the seconds go by" {
  var display = Display.example(wide_scans([near_shower]), five_past_two, age: 0s)
  _ = display.press("t")
  for _ in 0..59 {
    expect strip_on(display.wait(1s), :leave).words == "dry if you leave 14:25-14:35+"
  }

  expect strip_on(display.press("t"), :leave).words == "dry if you leave in 19-30+ min"
}

test "t shows nothing while the grid is too old, but holds for the next one" {
  var display = Display.example(wide_scans([near_shower]), five_past_two - 16m, age: 16m)
  stale = display.press()
  expect not has_prediction(stale) and display.press("t") == stale

  display.radar = Display.example(wide_scans([near_shower]), five_past_two, age: 0s).radar
  expect strip_on(display.press(), :leave).words == "dry if you leave 14:25-14:35+"
}

test "t changes nothing but the words on its line, and a second t brings them back" {
  var display = Display.example(wide_scans([northbound])).with_stop(shelter: true)
  before = display.press(each("", "r", "l", "z\t", down + "r", right))
  after = display.press("t")
  expect after.lines().size == before.lines().size
    and not strip_on(after, :leave).words.contains("min")
  for index, line in after.lines() {
    if not line.starts_with("    leave ") { expect line == before.lines()[index] }
  }

  expect strip_on(after, :leave).marks == strip_on(before, :leave).marks
    and display.press("t") == before
}

// `reach_limit` runs the clock on to within a few seconds of the age at which the grid is too old.
type Step =
  | press(choice: u8)
  | wait(minutes: Few)
  | reach_limit(seconds_after: Slight)
  | resize(columns: Cells, rows: Cells)

type Few = Int where 0 <= it <= 9
type Slight = Int where -2 <= it <= 2
type Cells = Int where 0 <= it <= 100

// Every age that --stale-after allows.
type Minutes = Int where 1 <= it <= 60

test "whatever the keys, the size and the limit, nothing is predicted from an old grid" (
  limit: Minutes,
  steps: List<Step>,
) {
  set_time_limit(120s)
  var display = Display.testville(small_scans([eastbound], [5, 0]))
  display.setup.max_age = 1m * limit
  _ = display.press()
  for step in steps.first_items(30) {
    match step {
      :press(choice) => {
        events = display.session.active_events()
        display.session.send_event(events[choice % events.size])
      }
      :wait(minutes) => _ = display.wait(1m * minutes)
      :reach_limit(seconds) => {
        _ = display.wait(max(noon + 1m * limit + 1s * seconds - display.now, 0s))
      }
      :resize(columns, rows) => display.session.resize((columns, rows))
    }

    screen = display.press()
    expect not (screen.contains("OBSERVED") and screen.contains("FORECAST"))
    if display.now - noon > 1m * limit and not display.chosen.shows_help {
      expect not has_prediction(screen)
    }
  }
}

test "at every limit, countdowns and advice last until it's reached, and not a second longer" {
  var display = Display.testville()
  display.setup.max_age = 1m * each(1..=60)
  screen = display.wait(display.setup.max_age)
  expect not line_with(screen, "A Post").ends_with("Post") and cells(screen, "Lane").size == 3

  stale = display.wait(1s)
  expect stale.contains("RADAR OUT OF DATE") and not has_prediction(stale)
  expect cells(stale, "Lane") == ["Lane, 5 min", "not known"]
}

// It crosses the long road near its far end.
const far_shower = Shower { ..near_shower, start: at(39_000, 62_000) }

// Returns a long, straight road with a point at each of these steps, out of the 2,000 that a phone
// recorded.
fn recorded(steps: [Int]) -> Route {
  Route { name: "Long", path: steps.map(step => (49_500 + 5 * step, 50_000 + 6 * step)) }
}

test "a road that was recorded on a phone reads the same as its two ends" {
  road = recorded(if each(false, true) { List.filled_by(2001, step => step) } else { [0, 2000] })
  var display = Display.example(wide_scans([far_shower])).with_routes([road])
  [name, now, later] = cells(display.press(), "▸ Long") else panic("there are three columns")
  expect name == "▸ Long, 38 min" and later == "YES, less rain then"
  expect any tenths in 127..=133 { now.starts_with("rain at km {tenths / 10}.{tenths % 10}") }
  expect display.press("r").contains("▸ Long, 77 min")
}

test "a trip's strip keeps to scale, however the route's points are spread" {
  (crowded, pressed) = (each(0, 1700), each("", "r"))
  uneven = [0] + List.filled_by(300, step => crowded + step) + [2000]
  var display = Display.example(wide_scans([far_shower]))
  display.setup.town.routes = [recorded([0, 2000]), recorded(uneven)]
  expected = strip_on(display.press(pressed), :now).marks
  found = strip_on(display.press(down), :now).marks
  expect expected.contains("#")
  expect (found.count("─") - expected.count("─")).abs() <= 1
}

test "a route that goes nowhere has the weather of its one point" {
  nowhere = Route { name: "Nowhere", path: [(39_000, 62_000), (39_000, 62_000)] }
  screen = Display.example(wide_scans([far_shower])).with_routes([nowhere]).press()
  expect strip_on(screen, :now).marks == "#".repeat(24)
}

test "just after an outage, a shower has its true countdown" {
  (start, east, north, radius, minutes) = each(
    (at(43_200, 45_200), 250, 150, 3000, 17),
    (at(45_700, 47_000), 200, 50, 3000, 11),
    (at(42_700, 47_300), 200, 50, 5000, 12),
  )
  showers = [Shower { start, east, north, radius, peak: 200 }]
  screen = Display.example(wide_scans(showers, minutes_ago: [30, 29, 28, 27, 26, 25, 1, 0])).press()
  expect is_about(at_the_post(screen), "rain in N min", minutes)
}

test "a slanting band has its true speed, as it comes" {
  band = Shower {
    start: at(62_600, 40_000),
    length: (2600, 30_000),
    east: -450,
    north: 420,
    radius: 4000,
    peak: 200,
  }

  screen = Display.example(wide_scans([band], corner: at(-7000, -7000))).press()
  expect screen.contains("rain moving NW at 37 km/h")
    and is_about(at_the_post(screen), "rain in N min", 21)
}

test "a slanting band has its true speed, as it goes" {
  band = Shower {
    start: at(37_000, 53_500),
    length: (30_000, 2500),
    east: -450,
    north: -150,
    radius: 5000,
    peak: 200,
  }

  screen = Display.example(wide_scans([band])).press()
  expect screen.contains("rain moving W at 28 km/h")
    and is_about(at_the_post(screen), "wet for N min", 50)
}

test "a small, slow shower has its true countdown" {
  (start, east, north, radius, pace, words, minutes) = each(
    (at(47_400, 48_200), 120, 100, 1500, 2, "rain in N min", 9),
    (at(47_400, 48_200), 120, 100, 1500, 5, "rain in N min", 9),
    (at(47_300, 48_900), 100, 50, 1800, 2, "rain in N min", 5),
    (at(47_700, 50_000), 110, 0, 2500, 5, "wet for N min", 40),
  )
  times = List.filled_by(30 / pace + 1, turn => 30 - pace * turn)
  screen = Display.example(
    wide_scans([Shower { start, east, north, radius, peak: 200 }], minutes_ago: times)
  ).press()
  expect is_about(at_the_post(screen), words, minutes)
}

test "a town with no routes has countdowns, and no table, route or keys for them" {
  var display = Display.example(wide_scans([near_shower])).with_routes([])
  screen = display.press("n")
  expect at_the_post(screen) == "rain in 8 min"
  expect not has_any(screen, ["ROUTE", "LEAVING NOW", "leave"])

  // The top border has a dot for each frame.
  expect not has_any(map_part(screen).lines()[1..].join("\n"), ["•", "*"])
  for key in ["r", "t", "l", up, down] { expect display.press(key) == screen }
}

// Returns the numbers of the roads that are in the table.
fn roads_in(screen: Str) -> List<Int> {
  List.filled_by(8, index => index + 1).filter(number => screen.contains("Road {number}, 14 min"))
}

test "routes that don't fit are on further pages" {
  road = town.example().routes[0]
  roads = List.filled_by(8, index => Route { ..road, name: "Road {index + 1}" })
  var display = Display.example(wide_scans([near_shower])).with_routes(roads)
  first = display.press()
  expect roads_in(first) == [1, 2, 3, 4] and first.contains("1-4 of 8, ↓ for more")

  last = display.press(up)
  expect roads_in(last) == [5, 6, 7, 8] and last.contains("5-8 of 8, ↓ for more")
  expect last.contains("▸ Road 8")
}

test "a route's rain is only given a neighborhood if the town has some" {
  var display = Display.example(wide_scans([near_shower]))
  named = market(display.press())[1]
  display.setup.town.neighborhoods = []
  unnamed = market(display.press())[1]
  expect any tenths in 16..=22 { unnamed == "rain at km {tenths / 10}.{tenths % 10}" }
  expect named == "{unnamed}, Old Town"
}
