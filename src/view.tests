// A Session runs the view with no terminal.
import zone { Zone }
import ./radar { Radar }
import ./samples { Shower, at, everywhere, history, noon }
import ./scene { Setup }
import ./town { Place, Route, Town }
import ./grid

const left = "\x1b[D"
const right = "\x1b[C"

// It's 10 km wide, and its edge reaches the post at 12:21.
const shower = Shower { start: at(25_000, 30_500), east: 500, north: 0 }

fn test_town() -> Town {
  Town {
    name: "Testville",
    neighborhoods: [
      Place { name: "Westside", at: (30_000, 32_000) },
      Place { name: "Eastside", at: (41_000, 32_000) },
    ],
    places: [
      Place { name: "Post", at: (40_750, 30_500) },
      Place { name: "Mill", at: (27_000, 30_500) },
    ],
  }
}

type Display { session: ui.Session, chosen: Controls, setup: Setup, radar: Radar, now: Moment }

fn Display.new(scans: List<Frozen<grid.Grid>> = history([shower])) -> Display {
  Display {
    session: ui.Session.new((80, 24)),
    chosen: Controls {},
    setup: Setup { town: test_town(), zone: Zone.new_utc(), max_age: 15m },
    radar: Radar.new(scans, everywhere),
    now: noon,
  }
}

// Returns the text on the screen, which has no colors, after these keys.
fn Display.press(edit self, keys: Str = "") -> Text {
  @session.send_keys(keys)
  frame = @session.render((edit provider) => with ui.View = edit provider {
    show(edit @chosen, Scene { setup: @setup, radar: @radar, now: @now })
  })

  frame.text()
}

fn Display.wait(edit self, time: Duration) -> Text {
  @session.advance(time)
  @now += time
  @press()
}

// Returns the rows of the map, from its left border to its right one.
fn map_part(screen: Str) -> Text {
  rows =
    screen.lines().filter(line => ["┏", "┃", "┗", "+", "╎"].any(edge => line.starts_with(edge)))
  rows.map(line => tui.truncate(line, 46)).join("\n")
}

fn has_any(screen: Str, words: [Str]) -> Bool { words.any(word => screen.contains(word)) }

fn line_with(screen: Str, text: Str) -> Text {
  (screen.lines().first_where(line => line.contains(text))
    else panic("no {text} in\n{screen}")).trim()
}

test "it opens on the newest grid, over the named neighborhoods" {
  screen = Display.new().press()
  expect screen.contains("OBSERVED 12:00 now") and screen.contains("rain moving E at 30 km/h")
  expect screen.contains("Westside") and screen.contains("Eastside")
}

test "every frame of the loop is marked as observed or as forecast, and never as both" {
  var display = Display.new()
  _ = display.press("z" + left.repeat(3))  // Only the wide map has the shower in every frame.
  for minute in -15..=60 by 5 {
    screen = map_part(display.press())
    expect screen.contains("OBSERVED") == (minute <= 0) and screen.contains("┃") == (minute <= 0)
    expect screen.contains("FORECAST") == (minute > 0) and screen.contains("╎") == (minute > 0)
    expect has_any(screen, ["░░", "▒▒", "▓▓"]) == (minute <= 0)
    if minute <= 0 { expect not has_any(screen, ["//", "XX", "##"]) }
    if 0 < minute <= 30 { expect screen.contains("##") }
    _ = display.press(right)
  }
}

test "the loop plays by itself, and starts again a minute after a pause" {
  var display = Display.new()
  _ = display.press()
  expect display.wait(1s).contains("OBSERVED 12:00")
  expect display.wait(1s).contains("FORECAST 12:05 in 5 min")
  expect display.wait(600ms).contains("FORECAST 12:10")
  expect display.press("n").contains("OBSERVED 12:00 now, paused")
  expect display.wait(59s).contains("paused")
  expect not display.wait(1s).contains("paused")
}

test "a forecast frame goes when its grid is too old" {
  var display = Display.new()
  expect display.press(right.repeat(6)).contains("FORECAST 12:30")
  display.now += 16m
  expect display.press().contains("OBSERVED 12:00 16 min ago")
  for _ in 0..20 { expect not display.press(right).contains("FORECAST") }
}

test "with no grids, the map is unknown" {
  screen = Display.new([]).press()
  expect screen.contains("NO RADAR") and screen.contains("??????")
}

test "each place counts down, and Tab shows the next one large" {
  var display = Display.new()
  screen = display.press()
  expect line_with(screen, "A Post").ends_with("rain in 21 min")
  expect line_with(screen, "B Mill").ends_with("wet, dry in 15 min")
  expect screen.contains("▀▀█ ▀█   MIN UNTIL RAIN")
  expect display.press("\t").contains("▀█  █▀▀  MIN UNTIL DRY")
  expect line_with(display.wait(10m), "A Post").ends_with("rain in 11 min")
}

test "countdowns disappear once the newest grid is too old" {
  var display = Display.new()
  expect display.wait(15m).contains("rain in 6 min")

  screen = display.wait(1s)
  expect screen.contains("RADAR OUT OF DATE")
  expect not has_any(screen.lower_ascii(), ["min until", "rain in", "dry", "forecast"])
  expect line_with(screen, "A Post").ends_with("Post")
}

test "places that don't fit are on further pages" {
  var display = Display.new()
  display.setup.town.places = List.filled_by(40, i => Place { name: "Stop {i + 1}", at: (0, 0) })
  expect display.press().contains("of 40, Tab for more")
  expect display.press("\t".repeat(39)).contains("+ Stop 40")
}
