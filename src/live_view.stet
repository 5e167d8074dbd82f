// The screen on real weather. A second task reads the folder, so that the clock keeps running, and
// countdowns still expire, while a grid is slow to read.
import tasks
import extra/term_ui as ui
import ./controls { Controls }
import ./folder { Report, Watcher }
import ./scene { Scene, Setup }
import ./view

const poll_interval = 2s

shared port Latest = Mailbox { get, put }

type Mailbox { report: Report = Report { problem: "Reading the folder…" } }

fn Mailbox.get(self) -> Report { @report }

fn Mailbox.put(edit self, take report: Report) { @report = report }

pub fn run(setup: Setup, grids: Path) -> ui.Ending {
  with Latest = Mailbox {} {
    tasks.cancel_when(() => show(setup), () => watch(grids, setup))
  }
}

fn watch(grids: Path, setup: Setup) {
  var watcher = Watcher.new(grids, setup.town.bounds())
  loop {
    watcher.refresh(Clock.now())
    Latest.put(watcher.report)
    if tasks.sleep(poll_interval) is not :woke { return }
  }
}

// The view's own clock redraws it often enough to pick up a new report.
fn show(setup: Setup) -> ui.Ending {
  var chosen = Controls {}
  ui.run(edit chosen, view.options, (edit draft, edit provider) => with ui.View = edit provider {
    Report { radar, problem, is_repeating } = Latest.get()
    view.show(edit draft, Scene { setup, radar, now: Clock.now(), problem, is_repeating })
  })
}
