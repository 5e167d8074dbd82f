// Draws the screen with no terminal, and reads its parts back, for the tests of every panel.
import zone { Zone }
import extra/term_ui as ui
import extra/tui
import ./controls { Controls }
import ./grid { Grid }
import ./radar { Radar }
import ./samples { eastbound, noon, small_scans }
import ./scene { Scene, Setup }
import ./town { Place, Route, Town }
import ./view

pub const up = "\x1b[A"
pub const down = "\x1b[B"
pub const left = "\x1b[D"
pub const right = "\x1b[C"

pub data Display { session: ui.Session, chosen: Controls, setup: Setup, radar: Radar, now: Moment }

fn Display.of(take saved: Town, take scans: List<Frozen<Grid>>, now: Moment) -> Display {
  Display {
    session: ui.Session.new((80, 24)),
    chosen: Controls {},
    radar: Radar.new(scans, saved.bounds()),
    setup: Setup { town: saved, zone: Zone.new_utc(), max_age: 15m },
    now,
  }
}

// Shows a town that's in the eastbound shower's way, and fits on small scans, at noon.
pub fn Display.testville(scans: List<Frozen<Grid>> = small_scans([eastbound])) -> Display {
  Display.of(testville(), scans, noon)
}

fn testville() -> Town {
  Town {
    name: "Testville",
    neighborhoods: [
      Place { name: "Westside", at: (30_000, 32_000) },
      Place { name: "Eastside", at: (41_000, 32_000) },
    ],
    places: [
      Place { name: "Post", at: (40_750, 30_500) },
      Place { name: "Mill", at: (27_000, 30_500) },
    ],
    routes: [
      Route { name: "Mill Road", speed_kmh: 60, path: [(40_750, 30_500), (27_000, 30_500)] },
      Route { name: "Lane", path: [(40_750, 30_500), (42_750, 30_500)] },
      Route { name: "Far", speed_kmh: 6, path: [(40_750, 36_000), (49_750, 36_000)] },
    ],
  }
}

// Shows the example town, which takes wide scans. They're dated so that the one from noon is from
// `newest`, and it's `age` old.
pub fn Display.example(
  scans: [Frozen<Grid>],
  newest: Moment = noon,
  age: Duration = 45s,
) -> Display {
  dated = scans.map(scan => Frozen.of(Grid { ..scan.value, time: newest + (scan.time - noon) }))
  Display.of(town.example(), dated, newest + age)
}

// Gives the first route this stop.
pub fn Display.with_stop(
  take self,
  stop_min: town.StopMinutes = 2,
  shelter: Bool = false,
) -> Display {
  edit route = @setup.town.routes[0]
  (route.stop_min, route.shelter) = (stop_min, shelter)
  self
}

pub fn Display.with_routes(take self, take routes: List<Route>) -> Display {
  @setup.town.routes = routes
  self
}

// Returns the text on the screen, which has no colors, after these keys.
pub fn Display.press(edit self, keys: Str = "") -> Text {
  @session.send_keys(keys)
  frame = @session.render((edit provider) => with ui.View = edit provider {
    view.show(edit @chosen, Scene { setup: @setup, radar: @radar, now: @now })
  })

  frame.text()
}

pub fn Display.wait(edit self, time: Duration) -> Text {
  @session.advance(time)
  @now += time
  @press()
}

// Returns the rows of the map, from its left border to its right one.
pub fn map_part(screen: Str) -> Text {
  rows =
    screen.lines().filter(line => ["┏", "┃", "┗", "+", "╎"].any(edge => line.starts_with(edge)))
  rows.map(line => tui.truncate(line, 46)).join("\n")
}

pub fn has_any(screen: Str, words: [Str]) -> Bool { words.any(word => screen.contains(word)) }

pub fn line_with(screen: Str, text: Str) -> Text {
  (screen.lines().first_where(line => line.contains(text))
    else panic("no {text} in\n{screen}")).trim()
}

// Returns the columns of the line that has this text.
pub fn cells(screen: Str, text: Str) -> List<Text> {
  line_with(screen, text).split_text("  ").map(cell => "{cell.trim()}").filter(cell => cell != "")
}

// Returns the countdown at the example town's waiting post.
pub fn at_the_post(screen: Str) -> Text {
  (line_with(screen, "A Waiting post").cut_text("A Waiting post").1 else "").trim()
}

// Returns the columns of the example town's first route, while it's the chosen one.
pub fn market(screen: Str) -> List<Text> { cells(screen, "▸ Market") }

// The chosen route's three lines, while the map has the trip that leaves now.
pub table StripLine | caption: Str {
  now               | "@ now"
  later             | "in 10 min "
  leave             | "    leave     "
}

pub data Strip { marks: Text, words: Text }

pub fn strip_on(screen: Str, which: StripLine) -> Strip {
  rest = line_with(screen, which.caption).trim_prefix(which.caption.trim())
  (marks, words) = rest.trim().cut(' ')
  Strip { marks, words: words else panic("there are no words") }
}

// Whether the text has this number of minutes in place of the N, give or take three.
pub fn is_about(text: Str, pattern: Str, minutes: Int) -> Bool {
  any off in -3..=3 { text == pattern.replace("N", "{minutes + off}") }
}

// Words and marks that are only there for a countdown, a route's answer or a forecast frame.
const predictions: [Str] = [
  "forecast", "dry", "wet", "rain in", "rain at", "*", "min until", "at least", "rain moving",
  "rain then", "go now", "can't tell", "unknown at", "way back", "leave", "stay", "╎", "◦",
]

pub fn has_prediction(screen: Str) -> Bool { has_any(screen.lower_ascii(), predictions) }
