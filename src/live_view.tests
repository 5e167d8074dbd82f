// These tests run the real main on a simulated machine, while grids arrive and keys are pressed.
import tasks
import zone
import extra/tui
import server/scenarios { HostProcess, becomes_true, start_command, write_file }
import ./main
import ./samples { Shower, at, noon, scan_of }

const town_file = `{"name": "Here", "places": [{"name": "Post", "at": [40750, 30500]}]}`

// Writes the sample shower's grid for `minute`, as if the clock had shown noon at `start`.
fn deliver(start: Moment, minute: Int) {
  scan = scan_of([Shower { start: at(25_000, 30_500), east: 500, north: 0 }], noon + 1m * minute)
  var text = "ncols 64\nnrows 64\nxllcorner 0\nyllcorner 0\ncellsize 1000\n"
  for row in reverse 0..64 {
    for column in 0..64 { text.add("{F64(scan.rate(column, row) else 0) / 10.0} ") }
    text.add("\n")
  }

  write_file("grids/{zone.format("%Y%m%dT%H%MZ", start + 1m * minute)}.asc", text)
}

fn screen(app: HostProcess) -> Text {
  var pane = tui.Pane.new(80, 24, 0)
  _ = pane.push(app.terminal_output().bytes)
  pane.frame(0).text()
}

fn shows(app: HostProcess, text: Str) -> Bool { becomes_true(5s, () => screen(app).contains(text)) }

test "countdowns come with the grids, go when they stop, and come back" with scenarios {
  set_time_limit(120s)
  scenarios.run(main.main, autostart: false, () => {
    start = Clock.now().round_up(1m)
    _ = tasks.sleep(start - Clock.now())
    write_file("town.json", town_file)
    app = start_command("grids --town town.json --stale-after 1", has_terminal: true)
    expect shows(app, "Can't read the folder") and shows(app, "NO RADAR")

    for minute in [-10, -5, 0] {
      deliver(start, minute)
      app.type_text("zn")
    }

    expect shows(app, "rain in 21 min") and not screen(app).contains("PRACTICE")
    _ = tasks.sleep(1m)
    expect shows(app, "RADAR OUT OF DATE") and not screen(app).contains("rain in")

    // In two minutes the shower has moved by exactly one cell.
    _ = tasks.sleep(1m)
    deliver(start, 2)
    expect shows(app, "rain in 19 min")
    app.type_text("q")
    expect app.wait_for_exit(1s) == 0
  })
}

test "the limit on a grid's age is the one in --stale-after, or else 15 minutes" with scenarios {
  set_time_limit(120s)
  (option, limit) = each(("", 15), (" --stale-after 7", 7), (" --stale-after 40", 40))
  scenarios.run(main.main, autostart: false, () => {
    start = Clock.now().round_up(1m)
    _ = tasks.sleep(start + 55s - Clock.now())
    write_file("town.json", town_file)
    for minute in [-5, 0] { deliver(start - 1m * (limit - 1), minute) }

    // The newest grid reaches the limit in five seconds.
    app = start_command("grids --town town.json{option}", has_terminal: true)
    _ = tasks.sleep(4s)
    expect screen(app).contains("MIN UNTIL")
    _ = tasks.sleep(3s)
    expect screen(app).contains("RADAR OUT OF DATE") and not screen(app).contains("MIN UNTIL")
    app.type_text("q")
    expect app.wait_for_exit(1s) == 0
  })
}
