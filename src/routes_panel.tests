// The line "leave" has its tests in leave_line.tests.
import ./geometry { Area }
import ./samples {
  Shower, at, blinded, eastbound, near_shower, noon, northbound, small_scans, southern_shower,
  wide_scans,
}
import ./screens {
  Display, Strip, at_the_post, cells, down, has_any, has_prediction, is_about, line_with, map_part,
  market, strip_on, up,
}
import ./town

// ---- The table of routes

test "each route says where its rain is, and whether waiting would help" {
  screen = Display.testville().press()
  expect cells(screen, "Mill Road")
    == ["▸ Mill Road, 14 min", "rain at km 7.0, Westside", "no, about as wet"]
  expect cells(screen, "Lane") == ["Lane, 5 min", "dry all the way", "no need, dry either time"]
  expect cells(screen, "Far") == ["Far, 90 min", "unknown at km 6.0, Eastside", "can't tell"]
}

test "a route's rain is only given a neighborhood if the town has some" {
  var display = Display.example(wide_scans([near_shower]))
  named = market(display.press())[1]
  display.setup.town.neighborhoods = []
  unnamed = market(display.press())[1]
  expect any tenths in 16..=22 { unnamed == "rain at km {tenths / 10}.{tenths % 10}" }
  expect named == "{unnamed}, Old Town"
}

test "a route doesn't pass over unknown road on the way to its rain" {
  spot = at(38_500, 30_500).area()
  screen = Display.testville(blinded(small_scans([eastbound]), spot)).press()
  expect cells(screen, "Mill Road")[1] == "unknown, then rain at km 7.0"
  expect line_with(screen, "@ now").ends_with(" unknown, then rain at km 7.0, 7 min in")
}

test "the advice changes as the shower comes and goes" {
  var display = Display.testville()
  display.setup.max_age = 60m
  expect cells(display.wait(12m), "Lane")[1..] == ["dry all the way", "NO, go now"]
  expect cells(display.wait(26m), "Lane")[1..] == ["rain at start, Eastside", "YES, it's dry then"]
}

// It's moderate in its middle, which is over the lane at 12:33, and light for a long way around.
const broad_rain = Shower { ..eastbound, radius: 12_000, peak: 40 }

fn advice_on_the_lane(showers: [Shower], blind_spot: Area) -> Text {
  var display = Display.testville(blinded(small_scans(showers), blind_spot))
  display.setup.max_age = 60m
  cells(display.wait(33m), "Lane")[2]
}

test "light rain doesn't make a later trip known where the radar can't see the road" {
  expect advice_on_the_lane([broad_rain], at(60_000, 60_000).area()) == "YES, less rain then"
  expect advice_on_the_lane([broad_rain], at(41_500, 30_500).area()) == "can't tell"
}

test "a later trip isn't known where another storm's course comes out of a blind spot" {
  southward = Shower { start: at(55_000, 50_000), east: 0, north: -400 }
  spot = samples.between(at(39_000, 47_000), at(44_000, 52_000))
  expect advice_on_the_lane([broad_rain], spot) == "YES, less rain then"
  expect advice_on_the_lane([broad_rain, southward], spot) == "can't tell"
}

// Returns the numbers of the roads that are in the table.
fn roads_in(screen: Str) -> List<Int> {
  List.filled_by(8, index => index + 1).filter(number => screen.contains("Road {number}, 14 min"))
}

test "routes that don't fit are on further pages" {
  road = town.example().routes[0]
  roads = List.filled_by(8, index => Route { ..road, name: "Road {index + 1}" })
  var display = Display.example(wide_scans([near_shower])).with_routes(roads)
  first = display.press()
  expect roads_in(first) == [1, 2, 3, 4] and first.contains("1-4 of 8, ↓ for more")

  last = display.press(up)
  expect roads_in(last) == [5, 6, 7, 8] and last.contains("5-8 of 8, ↓ for more")
  expect last.contains("▸ Road 8")
}

test "a town with no routes has countdowns, and no table, route or keys for them" {
  var display = Display.example(wide_scans([near_shower])).with_routes([])
  screen = display.press("n")
  expect at_the_post(screen) == "rain in 8 min"
  expect not has_any(screen, ["ROUTE", "LEAVING NOW", "leave"])

  // The top border has a dot for each frame.
  expect not has_any(map_part(screen).lines()[1..].join("\n"), ["•", "*"])
  for key in ["r", "t", "l", up, down] { expect display.press(key) == screen }
}

// ---- There and back

test "r switches every route to there and back, and back again" {
  var display = Display.example(wide_scans([northbound]))
  one_way = display.press()
  expect market(one_way)[..2] == ["▸ Market, 14 min", "dry all the way"]
  expect one_way.contains("  ROUTE  ") and not one_way.contains("THERE AND BACK")

  both = display.press("r")
  expect any tenths in 27..=37 {
    rain = "rain on way back, km {tenths / 10}.{tenths % 10}"
    market(both) == ["▸ Market, 29 min", rain, "YES, less rain then"]
  }

  expect both.contains("  THERE AND BACK  ") and not both.contains("ROUTE")
  expect both.contains("Hospital, 34 min")
  expect line_with(both, "@ now").ends_with(" {market(both)[1]}, 20 min in")
  expect display.press("r") == one_way
}

// It passes over the market while a rider who leaves now is stopped there.
const market_shower = Shower { ..near_shower, start: at(30_500, 50_500) }

test "a shower at the stop only matters without shelter" {
  open = Display.example(wide_scans([market_shower])).with_stop(25).press("r")
  expect market(open)[..2] == ["▸ Market, 52 min", "rain at the stop"]
  expect strip_on(open, :leave).words == "no dry start found"

  sheltered = Display.example(wide_scans([market_shower])).with_stop(25, shelter: true).press("r")
  expect market(sheltered) == ["▸ Market, 52 min", "dry all the way", "NO, go now"]

  Strip { marks, words } = strip_on(sheltered, :leave)
  plus = if marks.replace("─", "").starts_with("?") { "+" } else { "" }
  expect is_about(words, "dry if you leave within N{plus} min", 8)
}

test "a stop of no minutes has no weather" {
  var display = Display.example(wide_scans([market_shower])).with_stop(0)
  expect display.press("r").contains("Market, 27 min")
  for _ in 0..14 {
    screen = display.wait(1m)
    expect not market(screen)[1].contains("at the stop")
  }
}

test "a round trip is unknown from where it outlasts the forecast" {
  (stop_min, shelter, words) = each(
    (40, false, "unknown on way back, km 3.1"),
    (60, false, "unknown at the stop"),
    (60, true, "unknown on way back, km 5.5"),
  )
  var display = Display.example(wide_scans([southern_shower])).with_stop(stop_min, shelter)
  expect market(display.press("r"))[1..] == [words, "can't tell"]
  expect strip_on(display.press(), :leave).words == "no dry start found"
    and not display.press().contains("stay")

  display.now = noon + 16m
  for _ in 0..2 {
    screen = display.press("r")
    expect market(screen)[1..] == ["not known"] and not has_prediction(screen)
  }
}

// ---- The chosen route's two trips

test "the chosen route is shown from end to end, for both departures" {
  var display = Display.testville()
  _ = display.wait(12m)
  screen = display.press(down)
  expect line_with(screen, "@ now") == "@ now       {"─".repeat(24)} dry all the way"
  expect line_with(screen, "in 10 min ").ends_with("rain at start, Eastside")
  expect display.press("l").contains("@ in 10 min")
  expect display.press(up + up).contains("▸ Far")
}

test "the later trip is the one that a rider gets by waiting ten minutes" {
  var display = Display.testville()
  later = line_with(display.press(), "  in 10 min ").trim_prefix("in 10 min ")
  expect later.contains("rain at km")
  expect line_with(display.wait(10m), "@ now").trim_prefix("@ now").trim() == later
}

test "a rider with shelter is told how long to stay, and nothing else changes" {
  open = Display.example(wide_scans([northbound])).press("r")
  expect not open.contains("stay")

  var display = Display.example(wide_scans([northbound])).with_stop(shelter: true)
  expect not display.press().contains("stay")

  screen = display.press("r")
  expect is_about(strip_on(screen, :now).words, "rain on way back, dry if you stay N min", 22)
  expect is_about(strip_on(screen, :later).words, "rain on way back, dry if you stay N min", 12)
  expect market(screen)[..2] == market(open)[..2] and map_part(screen) == map_part(open)
}

// ---- Routes of many points, or of one

// It crosses the long road near its far end.
const far_shower = Shower { ..near_shower, start: at(39_000, 62_000) }

// Returns a long, straight road with a point at each of these steps, out of the 2,000 that a phone
// recorded.
fn recorded(steps: [Int]) -> Route {
  Route { name: "Long", path: steps.map(step => (49_500 + 5 * step, 50_000 + 6 * step)) }
}

test "a road that was recorded on a phone reads the same as its two ends" {
  road = recorded(if each(false, true) { List.filled_by(2001, step => step) } else { [0, 2000] })
  var display = Display.example(wide_scans([far_shower])).with_routes([road])
  [name, now, later] = cells(display.press(), "▸ Long") else panic("there are three columns")
  expect name == "▸ Long, 38 min" and later == "YES, less rain then"
  expect any tenths in 127..=133 { now.starts_with("rain at km {tenths / 10}.{tenths % 10}") }
  expect display.press("r").contains("▸ Long, 77 min")
}

test "a trip's strip keeps to scale, however the route's points are spread" {
  (crowded, pressed) = (each(0, 1700), each("", "r"))
  uneven = [0] + List.filled_by(300, step => crowded + step) + [2000]
  var display = Display.example(wide_scans([far_shower]))
  display.setup.town.routes = [recorded([0, 2000]), recorded(uneven)]
  expected = strip_on(display.press(pressed), :now).marks
  found = strip_on(display.press(down), :now).marks
  expect expected.contains("#")
  expect (found.count("─") - expected.count("─")).abs() <= 1
}

test "a route that goes nowhere has the weather of its one point" {
  nowhere = Route { name: "Nowhere", path: [(39_000, 62_000), (39_000, 62_000)] }
  screen = Display.example(wide_scans([far_shower])).with_routes([nowhere]).press()
  expect strip_on(screen, :now).marks == "#".repeat(24)
}
