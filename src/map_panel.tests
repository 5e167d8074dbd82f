import extra/tui
import ./samples { northbound, southern_shower, wide_scans }
import ./screens { Display, has_any, left, map_part, right }

test "every frame of the loop is marked as observed or as forecast, and never as both" {
  var display = Display.testville()
  display.setup.town.routes = []           // A route would cover the shower's core.
  _ = display.press("z" + left.repeat(3))  // Only the wide map has the shower in every frame.
  for minute in -15..=60 by 5 {
    screen = map_part(display.press())
    expect screen.contains("OBSERVED") == (minute <= 0) and screen.contains("┃") == (minute <= 0)
    expect screen.contains("FORECAST") == (minute > 0) and screen.contains("╎") == (minute > 0)
    expect has_any(screen, ["░░", "▒▒", "▓▓"]) == (minute <= 0)
    if minute <= 0 { expect not has_any(screen, ["//", "XX", "##"]) }
    if 0 < minute <= 30 { expect screen.contains("##") }
    _ = display.press(right)
  }
}

test "the loop plays by itself, and starts again a minute after a pause" {
  var display = Display.testville()
  _ = display.press()
  expect display.wait(1s).contains("OBSERVED 12:00")
  expect display.wait(1s).contains("FORECAST 12:05 in 5 min")
  expect display.wait(600ms).contains("FORECAST 12:10")
  expect display.press("n").contains("OBSERVED 12:00 now")
  expect display.wait(59s).contains("paused")
  expect not display.wait(1s).contains("paused")
}

test "a forecast frame goes when its grid is too old" {
  var display = Display.testville()
  expect display.press(right.repeat(6)).contains("FORECAST 12:30")
  display.now += 16m
  expect display.press().contains("OBSERVED 12:00 16 min ago")
  for _ in 0..20 { expect not display.press(right).contains("FORECAST") }
}

test "with no grids, the map is unknown" {
  screen = Display.testville([]).press()
  expect screen.contains("NO RADAR") and screen.contains("??????")
}

test "the rider is on the map only in forecast frames, while on the road" {
  var display = Display.testville()
  expect not map_part(display.press()).contains("@")
  expect map_part(display.press(right)).contains("@")
  expect not map_part(display.press("l")).contains("@")
  expect map_part(display.press(right.repeat(3))).contains("@")
}

test "the map shows the rain of the way back, on road that was dry going out" {
  var display = Display.example(wide_scans([northbound]))
  expect not map_part(display.press()).contains("*")
  expect map_part(display.press("r")).contains("***")
}

// Returns the map's column that the rider is in.
fn rider_column(screen: Str) -> Int? {
  tui.display_width(
    (try map_part(screen).lines().first_where(line => line.contains("@"))).cut('@').0
  )
}

test "the rider waits at the stop, and then rides back" {
  var display = Display.example(wide_scans([southern_shower])).with_stop(15)
  _ = display.press("r")
  columns = List.filled_by(9, _ => rider_column(display.press(right)))
  [some(a), some(b), some(c), some(d), some(e), some(f), some(g), some(h), none] =
    columns else panic("the rider was at {columns.filter_map(one => one)}")
  expect a > b > c and c == d == e and e <= f < g < h
}
