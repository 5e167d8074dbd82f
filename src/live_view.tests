// These tests run the real main on a simulated machine, while grids arrive and keys are pressed.
import tasks
import zone
import extra/tui
import server/scenarios { HostProcess, becomes_true, start_command, write_file }
import ./grid { Grid }
import ./main
import ./samples { Echo, Shower, at, half_hour, noon, scan_of }

const town_file = `{"name": "Here", "places": [{"name": "Post", "at": [40750, 30500]}]}`

// Writes the sample shower's grid for `minute`, as if the clock had shown noon at `start`.
fn deliver(start: Moment, minute: Int) {
  scan = scan_of([Shower { start: at(25_000, 30_500), east: 500, north: 0 }], noon + 1m * minute)
  write_grid(scan, start + 1m * minute)
}

fn write_grid(scan: Grid, time: Moment) {
  write_file("grids/{zone.format("%Y%m%dT%H%MZ", time)}.asc", samples.file_of(scan))
}

fn screen(app: HostProcess) -> Text {
  var pane = tui.Pane.new(80, 24, 0)
  _ = pane.push(app.terminal_output().bytes)
  pane.frame(0).text()
}

fn shows(app: HostProcess, text: Str) -> Bool { becomes_true(5s, () => screen(app).contains(text)) }

test "countdowns come with the grids, go when they stop, and come back" with scenarios {
  set_time_limit(120s)
  scenarios.run(main.main, autostart: false, () => {
    start = Clock.now().round_up(1m)
    _ = tasks.sleep(start - Clock.now())
    write_file("town.json", town_file)
    app = start_command("grids --town town.json --stale-after 1", has_terminal: true)
    expect shows(app, "Can't read the folder") and shows(app, "NO RADAR")

    for minute in [-10, -5, 0] {
      deliver(start, minute)
      app.type_text("zn")
    }

    expect shows(app, "rain in 21 min") and not screen(app).contains("PRACTICE")
    _ = tasks.sleep(1m)
    expect shows(app, "RADAR OUT OF DATE") and not screen(app).contains("rain in")

    // In two minutes the shower has moved by exactly one cell.
    _ = tasks.sleep(1m)
    deliver(start, 2)
    expect shows(app, "rain in 19 min")
    app.type_text("q")
    expect app.wait_for_exit(1s) == 0
  })
}

test "the limit on a grid's age is the one in --stale-after, or else 15 minutes" with scenarios {
  set_time_limit(120s)
  (option, limit) = each(("", 15), (" --stale-after 7", 7), (" --stale-after 40", 40))
  scenarios.run(main.main, autostart: false, () => {
    start = Clock.now().round_up(1m)
    _ = tasks.sleep(start + 55s - Clock.now())
    write_file("town.json", town_file)
    for minute in [-5, 0] { deliver(start - 1m * (limit - 1), minute) }

    // The newest grid reaches the limit in five seconds.
    app = start_command("grids --town town.json{option}", has_terminal: true)
    _ = tasks.sleep(4s)
    expect screen(app).contains("MIN UNTIL")
    _ = tasks.sleep(3s)
    expect screen(app).contains("RADAR OUT OF DATE") and not screen(app).contains("MIN UNTIL")
    app.type_text("q")
    expect app.wait_for_exit(1s) == 0
  })
}

const example_town: [u8] = embed "../example/town.json"
const repeating = "The radar is repeating itself"

// Starts the program on the example town, as a minute begins. The folder has these grids five
// minutes apart, and the last is named for that minute.
fn start_with(scans: [Frozen<Grid>]) -> HostProcess {
  start = Clock.now().round_up(1m)
  _ = tasks.sleep(start + 1s - Clock.now())
  write_file("town.json", example_town)
  for index, scan in scans {
    write_grid(scan.value, start - 5m * (scans.size - 1 - index))
  }

  app = start_command("grids --town town.json", has_terminal: true)
  expect shows(app, "OBSERVED")
  app
}

// It's 8 minutes from the waiting post.
const near_shower = Shower {
  start: at(42_500, 50_500),
  east: 500,
  north: 0,
  radius: 3000,
  peak: 200,
}

test "a feed that sticks keeps the age and the countdown of its last real grid" with scenarios {
  set_time_limit(120s)
  real = half_hour([near_shower])
  scenarios.run(main.main, autostart: false, () => {
    shown = screen(start_with(real + List.filled(2, real[6])))
    expect shown.contains("radar 10 min old, rain moving E at 30 km/h")
    expect shown.contains("wet for 9 min")
    expect shown.contains(repeating)
  })
}

test "one that stays stuck is out of date, until a grid differs" with scenarios {
  set_time_limit(120s)
  real = half_hour([near_shower])
  scans = if each(false, true) { real + List.filled(4, real[6]) } else { List.filled(7, real[6]) }
  scenarios.run(main.main, autostart: false, () => {
    app = start_with(scans)
    for _ in 0..8 {
      shown = screen(app)
      expect shown.contains("RADAR OUT OF DATE") and shown.contains(repeating)
      expect not ["dry", "wet", "rain in", "go now", "leave", "FORECAST"].any(
        word => shown.contains(word)
      )
      _ = tasks.sleep(1s)
    }

    write_grid(real[0].value, Clock.now().round_up(1m))
    _ = tasks.sleep(1m)
    expect shows(app, "radar 0 min old") and not screen(app).contains(repeating)
  })
}

test "a clear sky isn't a repeat, with or without masts" with scenarios {
  set_time_limit(120s)
  masts =
    [at(40_500, 57_500), at(56_500, 56_500), at(46_500, 42_500)].map(spot => Echo { at: spot })
  scans = half_hour([], masts.first_items(each(0, 3)))
  scenarios.run(main.main, autostart: false, () => {
    shown = screen(start_with(scans))
    expect shown.contains("radar 0 min old") and shown.contains("dry for 39+ min")
    expect not shown.contains(repeating)
  })
}

test "a shower that stands still is only a repeat if its strength never changes" with scenarios {
  set_time_limit(120s)
  still = Shower { start: at(49_500, 50_500), east: 0, north: 0, radius: 4000 }
  peaks: [grid.Rate; 2] = [200, each(220, 200)]
  scans = List.filled_by(7, turn => half_hour([Shower { ..still, peak: peaks[turn % 2] }])[turn])
  scenarios.run(main.main, autostart: false, () => {
    shown = screen(start_with(scans))
    is_stuck = peaks[0] == peaks[1]
    expect shown.contains("wet for 59+ min") == not is_stuck
    expect shown.contains("RADAR OUT OF DATE") == is_stuck and shown.contains(repeating) == is_stuck
  })
}
