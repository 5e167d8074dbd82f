// Tests of the screen as a whole. Each panel has its own.
import ./samples { eastbound, noon, small_scans }
import ./screens { Display, cells, has_any, has_prediction, line_with }

test "the screen opens on the newest grid, over the named neighborhoods" {
  screen = Display.testville().press()
  expect screen.contains("OBSERVED 12:00 now") and screen.contains("rain moving E at 30 km/h")
  expect screen.contains("Westside") and screen.contains("Eastside")
}

test "countdowns disappear once the newest grid is too old" {
  var display = Display.testville()
  expect display.wait(15m).contains("rain in 6 min")

  screen = display.wait(1s)
  expect screen.contains("RADAR OUT OF DATE")
  expect not has_any(screen.lower_ascii(), ["min until", "rain in", "dry", "forecast"])
  expect line_with(screen, "A Post").ends_with("Post")
}

// `reach_limit` runs the clock on to within a few seconds of the age at which the grid is too old.
type Step =
  | press(choice: u8)
  | wait(minutes: Few)
  | reach_limit(seconds_after: Slight)
  | resize(columns: Cells, rows: Cells)

type Few = Int where 0 <= it <= 9

type Slight = Int where -2 <= it <= 2

type Cells = Int where 0 <= it <= 100

// Every age that --stale-after allows.
type Minutes = Int where 1 <= it <= 60

test "whatever the keys, the size and the limit, nothing is predicted from an old grid" (
  limit: Minutes,
  steps: List<Step>,
) {
  set_time_limit(120s)
  var display = Display.testville(small_scans([eastbound], [5, 0]))
  display.setup.max_age = 1m * limit
  _ = display.press()
  for step in steps.first_items(30) {
    match step {
      :press(choice) => {
        events = display.session.active_events()
        display.session.send_event(events[choice % events.size])
      }
      :wait(minutes) => _ = display.wait(1m * minutes)
      :reach_limit(seconds) => {
        _ = display.wait(max(noon + 1m * limit + 1s * seconds - display.now, 0s))
      }
      :resize(columns, rows) => display.session.resize((columns, rows))
    }

    screen = display.press()
    expect not (screen.contains("OBSERVED") and screen.contains("FORECAST"))
    if display.now - noon > 1m * limit and not display.chosen.shows_help {
      expect not has_prediction(screen)
    }
  }
}

test "at every limit, countdowns and advice last until it's reached, and not a second longer" {
  var display = Display.testville()
  display.setup.max_age = 1m * each(1..=60)
  screen = display.wait(display.setup.max_age)
  expect not line_with(screen, "A Post").ends_with("Post") and cells(screen, "Lane").size == 3

  stale = display.wait(1s)
  expect stale.contains("RADAR OUT OF DATE") and not has_prediction(stale)
  expect cells(stale, "Lane") == ["Lane, 5 min", "not known"]
}
