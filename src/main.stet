// rain --practice [--town FILE]
//
// Shows a rain display for a riders' shelter until someone quits.
import cli
import cores
import io
import screen_io { ScreenIo }
import system
import terminal
import zone
import extra/term_ui as ui
import ./controls { Controls }
import ./practice { Practice }
import ./practice_view
import ./scene { Setup }
import ./town { Town }

// Counts down to rain at saved places, and checks saved routes against it.
data Options {
  practice: Bool,                  // show invented storms
  town: cli.File?,                 // the neighborhoods, places and routes, in JSON
  stale_after: StaleMinutes = 15,  // hide countdowns when the newest grid is older than this
} where practice, "give --practice"

// The forecast has nothing to say about a grid that's older than an hour.
type StaleMinutes = Int where 1 <= it <= 60

Options is cli.Cli {
  town as "--town FILE", stale_after as "--stale-after MINUTES"
}

// How long the program has to finish after a signal such as SIGTERM.
const time_to_stop = 5s

// While the mouse is left alone, the terminal can still select text.
const screen_options = ui.Options { uses_mouse: false }

type Failure { message: LogLine }

fn load_town(file: cli.File?) -> Town {
  given = file else return town.example()
  town.parse(io.read(given.path())) catch e { fail Failure { message: "can't read the town: {e}" } }
}

fn load_setup(options: Options) -> Setup {
  local_zone = zone.local(system.time_zone()) catch e { fail Failure { message: "{e}" } }
  Setup { town: load_town(options.town), zone: local_zone, max_age: 1m * options.stale_after }
}

// Takes over the terminal for as long as `run` lasts, and then puts it back.
fn on_screen(run: fn(terminal.Screen) -> ui.Ending) -> ui.Ending {
  (ending, received) = terminal.full_screen(time_to_stop, screen => run(screen)) catch e {
    fail Failure { message: "can't use the terminal: {e}" }
  }

  // If a signal stopped the program, it exits by that signal once main has returned.
  if received is some(signal) { Signals.exit_with_signal(signal) }
  ending
}

fn run_practice(setup: Setup) -> ui.Ending {
  now = Clock.now()
  session = cores.compute(() => Practice.new(0, setup.town.bounds(), now)) else return :interrupted
  var state = (Controls {}, session)
  on_screen(screen => with ScreenIo = screen.io() {
    ui.run(edit state, screen_options, (edit draft, edit provider) => with ui.View = edit provider {
      practice_view.show(edit draft.0, edit draft.1, setup)
    })
  })
}

fn main() -> u8 {
  options = cli.read<Options>("rain") catch e { return cli.report(e) }
  ending = run_practice(load_setup(options)) catch e { return io.report(1, "rain: {e.message}") }
  match ending {
    :quit => 0
    :interrupted => 130  // as a shell reports Ctrl-C
  }
}
