// rain FOLDER --town FILE
// rain --practice [--town FILE]
//
// Shows a rain display for a riders' shelter until someone quits.
import cli
import io
import screen_io { ScreenIo }
import system
import terminal
import zone
import extra/term_ui as ui
import ./live_view
import ./practice_view
import ./radar
import ./scene { Setup }
import ./town { Town }

// Counts down to rain at saved places, and checks saved routes against it.
data Options {
  folder: cli.File?,               // the folder of radar grids to watch
  town: cli.File?,                 // the neighborhoods, places and routes, in JSON
  practice: Bool,                  // show invented storms, and no real weather
  stale_after: StaleMinutes = 15,  // hide countdowns when the newest grid is older than this
}
  where practice == (folder is none), "give either a FOLDER or --practice",
    practice or town is not none, "a FOLDER needs a --town"

type StaleMinutes = Int where 1 <= it <= radar.max_stale_minutes

Options is cli.Cli {
  folder as "FOLDER", town as "--town FILE", stale_after as "--stale-after MINUTES"
}

// How long the program has to finish after a signal such as SIGTERM.
const time_to_stop = 5s

type Failure { message: LogLine }

fn load_town(file: cli.File?) -> Town {
  given = file else return town.example()
  town.parse(io.read(given.path())) catch e { fail Failure { message: "can't read the town: {e}" } }
}

fn load_setup(options: Options) -> Setup {
  local_zone = zone.local(system.time_zone()) catch e { fail Failure { message: "{e}" } }
  Setup { town: load_town(options.town), zone: local_zone, max_age: 1m * options.stale_after }
}

// Takes over the terminal, runs the display until it ends, and then puts the terminal back.
fn run(options: Options) -> ui.Ending {
  setup = load_setup(options)
  (ending, received) = terminal.full_screen(time_to_stop, screen => with ScreenIo = screen.io() {
    match options.folder {
      some(grids) => live_view.run(setup, grids.path())
      none => practice_view.run(setup)
    }
  }) catch e {
    fail Failure { message: "can't use the terminal: {e}" }
  }

  // If a signal stopped the program, it exits by that signal once main has returned.
  if received is some(signal) { Signals.exit_with_signal(signal) }
  ending
}

fn main() -> u8 {
  options = cli.read<Options>("rain") catch e { return cli.report(e) }
  ending = run(options) catch e { return io.report(1, "rain: {e.message}") }
  match ending {
    :quit => 0
    :interrupted => 130  // as a shell reports Ctrl-C
  }
}
