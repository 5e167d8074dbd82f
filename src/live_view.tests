// These tests run the real main on a simulated machine, while grids arrive and keys are pressed.
import tasks
import zone
import extra/tui
import server/scenarios { HostProcess, becomes_true, remove_file, start_command, write_file }
import ./grid { Grid }
import ./main
import ./samples { Shower, at, eastbound, masts, near_shower, noon, small_scan, wide_scans }
import ./town

const town_file = `{"name": "Here", "places": [{"name": "Post", "at": [40750, 30500]}]}`

// Writes the eastbound shower's grid for `minute`, as if the clock had shown noon at `start`.
fn deliver(start: Moment, minute: Int) {
  scan = small_scan([eastbound], noon + 1m * minute)
  write_grid(scan, start + 1m * minute)
}

fn name_at(time: Moment) -> Text { "{zone.format("%Y%m%dT%H%MZ", time)}.asc" }

fn write_grid(scan: Grid, time: Moment) {
  write_file("grids/{name_at(time)}", samples.file_of(scan))
}

fn screen(app: HostProcess) -> Text {
  var pane = tui.Pane.new(80, 24, 0)
  _ = pane.push(app.terminal_output().bytes)
  pane.frame(0).text()
}

fn shows(app: HostProcess, text: Str) -> Bool { becomes_true(5s, () => screen(app).contains(text)) }

test "countdowns come with the grids, go when they stop, and come back" with scenarios {
  set_time_limit(120s)
  scenarios.run(main.main, autostart: false, () => {
    start = Clock.now().round_up(1m)
    _ = tasks.sleep(start - Clock.now())
    write_file("town.json", town_file)
    app = start_command("grids --town town.json --stale-after 1", has_terminal: true)
    expect shows(app, "Can't read the folder") and shows(app, "NO RADAR")

    for minute in [-10, -5, 0] {
      deliver(start, minute)
      app.type_text("zn")
    }

    expect shows(app, "rain in 21 min") and not screen(app).contains("PRACTICE")
    _ = tasks.sleep(1m)
    expect shows(app, "RADAR OUT OF DATE") and not screen(app).contains("rain in")

    // In two minutes the shower has moved by exactly one cell.
    _ = tasks.sleep(1m)
    deliver(start, 2)
    expect shows(app, "rain in 19 min")
    app.type_text("q")
    expect app.wait_for_exit(1s) == 0
  })
}

test "the limit on a grid's age is the one in --stale-after, or else 15 minutes" with scenarios {
  set_time_limit(120s)
  (option, limit) = each(("", 15), (" --stale-after 7", 7), (" --stale-after 40", 40))
  scenarios.run(main.main, autostart: false, () => {
    start = Clock.now().round_up(1m)
    _ = tasks.sleep(start + 55s - Clock.now())
    write_file("town.json", town_file)
    for minute in [-5, 0] { deliver(start - 1m * (limit - 1), minute) }

    // The newest grid reaches the limit in five seconds.
    app = start_command("grids --town town.json{option}", has_terminal: true)
    _ = tasks.sleep(4s)
    expect screen(app).contains("MIN UNTIL")
    _ = tasks.sleep(3s)
    expect screen(app).contains("RADAR OUT OF DATE") and not screen(app).contains("MIN UNTIL")
    app.type_text("q")
    expect app.wait_for_exit(1s) == 0
  })
}

const example_town: [u8] = embed "../example/town.json"
const repeating = "The radar is repeating itself"

// Starts the program on the example town, as a minute begins. The folder has these grids five
// minutes apart, and the last is named for `age` before that minute.
fn start_with(scans: [Frozen<Grid>], options: Str = "", age: Duration = 0s) -> HostProcess {
  start = Clock.now().round_up(1m)
  _ = tasks.sleep(start + 1s - Clock.now())
  write_file("town.json", example_town)
  for index, scan in scans {
    write_grid(scan.value, start - age - 5m * (scans.size - 1 - index))
  }

  app = start_command("grids --town town.json {options}", has_terminal: true)
  expect shows(app, "OBSERVED")
  app
}

test "a feed that sticks keeps the age and the countdown of its last real grid" with scenarios {
  set_time_limit(120s)
  scenarios.run(main.main, autostart: false, () => {
    shown = screen(start_with(stuck_feed(2)))
    expect shown.contains("radar 10 min old, rain moving E at 30 km/h")
    expect shown.contains("wet for 9 min")
    expect shown.contains(repeating)
  })
}

// Returns half an hour of the near shower, and then copies of its last grid.
fn stuck_feed(copies: Size) -> List<Frozen<Grid>> {
  real = wide_scans([near_shower])
  real + List.filled(copies, real[6])
}

// Returns the screen after a key.
fn press(app: HostProcess, key: Str) -> Text {
  app.type_text(key)
  _ = tasks.sleep(100ms)
  screen(app)
}

// Whether one line has all of these.
fn has_line_with(shown: Str, texts: [Str]) -> Bool {
  shown.lines().any(line => texts.all(text => line.contains(text)))
}

test "a repeat has no frame in the loop" with scenarios {
  set_time_limit(120s)
  scenarios.run(main.main, autostart: false, () => {
    app = start_with(stuck_feed(2))
    expect has_line_with(press(app, "n"), ["OBSERVED", " 10 min ago"])
    expect has_line_with(press(app, "\x1b[C"), ["FORECAST", " 5 min ago"])
  })
}

test "a damaged file is named below the word that the radar is repeating itself" with scenarios {
  set_time_limit(120s)
  scenarios.run(main.main, autostart: false, () => {
    app = start_with(stuck_feed(2))
    name = name_at(Clock.now() - 2m)
    write_file("grids/{name}", "ncols")
    expect shows(app, "Skipped")

    shown = screen(app)
    expect shown.contains("radar 10 min old") and shown.contains("wet for 9 min")
    expect shown.lines()[1..3].map(line => line.trim())
      == ["{repeating}.", "Skipped {name}: its last line isn't finished"]
  })
}

test "a file from the future hides a stuck feed's countdowns until it's removed" with scenarios {
  set_time_limit(120s)
  scenarios.run(main.main, autostart: false, () => {
    app = start_with(stuck_feed(2))
    name = name_at(Clock.now() + 10m)
    write_file("grids/{name}", "")
    expect shows(app, "{name} is dated in the future. Check the clocks.")
    expect screen(app).contains("NO RADAR")
    expect not ["MIN UNTIL", "wet for", "rain in", "dry", repeating].any(
      word => screen(app).contains(word)
    )

    remove_file("grids/{name}")
    expect shows(app, "radar 10 min old")
    expect screen(app).contains("wet for 9 min") and screen(app).contains(repeating)
  })
}

test "a stuck feed keeps its forecast for as long as --stale-after allows" with scenarios {
  set_time_limit(120s)
  scenarios.run(main.main, autostart: false, () => {
    shown = screen(start_with(stuck_feed(4), "--stale-after 40"))
    expect shown.contains("radar 20 min old, rain moving E at 30 km/h")
    expect shown.contains("{repeating}.") and shown.contains("dry for 39+ min")
  })
}

test "grids that are hours old are shown with their age, and predict nothing" with scenarios {
  set_time_limit(120s)
  scenarios.run(main.main, autostart: false, () => {
    shown = press(start_with(wide_scans([near_shower]), age: 3h), "n")
    expect shown.contains("RADAR OUT OF DATE")
    expect shown.contains("The newest grid is from 3 hours") and shown.contains("┃ ago.")
    expect has_line_with(shown, ["OBSERVED", " 3 hours ago"])
    for route in town.example().routes {
      expect has_line_with(shown, ["{route.name}, ", "not known"])
    }

    expect not shown.contains("leave")
  })
}

test "a feed that stays stuck is out of date, until a grid differs" with scenarios {
  set_time_limit(120s)
  real = wide_scans([near_shower])
  scans = if each(false, true) { stuck_feed(4) } else { List.filled(7, real[6]) }
  scenarios.run(main.main, autostart: false, () => {
    app = start_with(scans)
    for _ in 0..8 {
      shown = screen(app)
      expect shown.contains("RADAR OUT OF DATE") and shown.contains(repeating)
      expect not ["dry", "wet", "rain in", "go now", "leave", "FORECAST"].any(
        word => shown.contains(word)
      )
      _ = tasks.sleep(1s)
    }

    write_grid(real[0].value, Clock.now().round_up(1m))
    _ = tasks.sleep(1m)
    expect shows(app, "radar 0 min old") and not screen(app).contains(repeating)
  })
}

test "a clear sky isn't a repeat, with or without masts" with scenarios {
  set_time_limit(120s)
  scans = wide_scans([], masts().first_items(each(0, 3)))
  scenarios.run(main.main, autostart: false, () => {
    shown = screen(start_with(scans))
    expect shown.contains("radar 0 min old") and shown.contains("dry for 39+ min")
    expect not shown.contains(repeating)
  })
}

test "a shower that stands still is only a repeat if its strength never changes" with scenarios {
  set_time_limit(120s)
  still = Shower { start: at(49_500, 50_500), east: 0, north: 0, radius: 4000 }
  peaks: [grid.Rate; 2] = [200, each(220, 200)]
  scans = List.filled_by(7, turn => wide_scans([Shower { ..still, peak: peaks[turn % 2] }])[turn])
  scenarios.run(main.main, autostart: false, () => {
    shown = screen(start_with(scans))
    is_stuck = peaks[0] == peaks[1]
    expect shown.contains("wet for 59+ min") == not is_stuck
    expect shown.contains("RADAR OUT OF DATE") == is_stuck and shown.contains(repeating) == is_stuck
  })
}
