// These tests run the real main on a fake terminal. Time is simulated, so waiting takes no time.
import sockets { FakeSignals }
import system { FakeDisk, FakeEnv, FakeLog, FakeStdin, FakeStdout }
import unix { FakeTerminal }

with Env = FakeEnv { vars: Map(), arguments: ["--practice"] },
  Fs, Disk = FakeDisk.new(),
  Log = FakeLog.new(),
  Signals = FakeSignals.new(),
  Stdin = FakeStdin { input: [], stays_open: true },
  Stdout, Console = FakeStdout.new(),
  Terminal = FakeTerminal.new()

test "q quits, and the terminal is put back" {
  // If the q were lost, the program would rightly keep running.
  run_as_written()
  Stdin.after(2s, "q")
  expect main() == 0 and Terminal.mode is :normal
  expect Stdout.out.contains("PRACTICE")
}

test "Ctrl-C isn't a success" {
  run_as_written()
  Stdin.after(1s, "\x03")
  expect main() == 130
}

test "the terminal is put back after SIGTERM" {
  run_as_written()  // If the signal were lost, the program would rightly keep running.
  Signals.after(1s, :term)
  _ = main()
  expect Terminal.mode is :normal and Signals.exit_signal == :term
}

test "the program says so if there's no terminal" {
  Terminal.attached = false
  expect main() == 1 and Log.lines.any(line => line.contains("can't use the terminal"))
}

test "practice can't be mixed with real grids, and real grids need a real town" {
  commands: List<List<Text>> = [
    [],
    ["grids"],
    ["grids", "--practice", "--town", "town.json"],
    ["--practice", "--stale-after", "0"],
  ]
  Env.arguments = commands[each(0..commands.size)]
  expect main() == 2
}

test "a mistake in the town is reported before the screen opens" {
  Env.arguments = ["grids", "--town", "town.json"]
  Fs.files["town.json"] = copy `{"name": "Here", "places": [{"name": "Post"}]}`.bytes
  expect main() == 1 and Log.lines.any(line => line.contains("can't read the town"))
  expect Stdout.out.is_empty()
}

test "a route's speed, stop or shelter is refused by name" {
  (field, value) = each(
    ("speed_kmh", "200"),
    ("stop_min", "61"),
    ("stop_min", "-1"),
    ("stop_min", "2.5"),
    ("stop_min", "null"),
    ("shelter", `"yes"`),
    ("shelter", "1"),
  )
  file = `{"name": "Here", "places": [{"name": "Post", "at": [0, 0]}], "routes": [ROUTE]}`
  route = `{"name": "R", "path": [[0, 0], [9, 9]], "FIELD": VALUE}`
  Env.arguments = ["grids", "--town", "town.json"]
  Fs.files["town.json"] =
    file.replace("ROUTE", route.replace("FIELD", field).replace("VALUE", value)).into_bytes()
  expect main() == 1 and Log.lines.any(line => line.contains("routes[0].{field}"))
  expect Stdout.out.is_empty()
}
