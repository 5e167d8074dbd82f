// The screen in practice: the usual one, with a fast clock and keys that control the weather.
import cores
import extra/term_ui as ui
import ./controls { Controls }
import ./practice { Practice }
import ./scene { Scene, Setup }
import ./view

// Ten practice minutes pass in each real one.
const speedup = 10

pub fn run(setup: Setup) -> ui.Ending {
  now = Clock.now()
  session = cores.compute(() => Practice.new(0, setup.town.bounds(), now)) else return :interrupted
  var state = (Controls {}, session)
  ui.run(edit state, view.options, (edit draft, edit provider) => with ui.View = edit provider {
    show(edit draft.0, edit draft.1, setup)
  })
}

fn show(edit chosen: Controls, edit session: Practice, setup: Setup) {
  if ui.every("practice clock", 1s) { advance(edit session, 1s * speedup) }
  if ui.is_pressed(:char('f')) { advance(edit session, 5m) }
  if ui.is_pressed(:char('s')) {
    session = cores.compute(() => session.with_next_storm()) else return
  }

  if ui.is_pressed(:char('o')) { session.is_radar_on = not session.is_radar_on }

  view.show(edit chosen, Scene {
    setup,
    radar: session.radar,
    now: session.now,
    storm: session.storm.title(),
    problem: if session.is_radar_on { none } else { "The radar is off. Press o to turn it on." },
  })
}

// Matching a new grid takes a moment, so it's done where it can't hold up a signal.
fn advance(edit session: Practice, time: Duration) {
  session = cores.compute(() => session.after(time)) else return
}
