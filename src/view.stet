// Lays out the screen. Each panel handles its own keys.
import extra/term_ui as ui
import extra/tui { Run, Style }
import ./controls { Controls }
import ./help
import ./map_panel
import ./palette
import ./places_panel
import ./routes_panel
import ./scene { Scene }
import ./wording

// While the mouse is left alone, the terminal can still select text.
pub const options = ui.Options { uses_mouse: false }

const keys: [(Str, Str)] = [
  ("↑↓", "route"),
  ("l", "later"),
  ("r", "return"),
  ("Tab", "place"),
  ("Space", "pause"),
  ("←→", "step"),
  ("z", "zoom"),
  ("?", "help"),
  ("q", "quit"),
]

pub fn show(edit chosen: Controls, current: Scene) {
  // Time passes without any key, and a countdown has to go as soon as its grid is too old.
  _ = ui.every("clock", 1s)

  header(current)
  ui.with_size((_, rows) => {
    ui.row(gap: 1, () => {
      map_panel.show(edit chosen, current)
      places_panel.show(edit chosen, current)
    })

    routes_panel.show(edit chosen, current, max(rows / 4, 2))
  })

  key_line()
  help.show(edit chosen)
  if ui.is_pressed(:char('q')) { ui.quit() }
}

// 80 columns leave no room for gaps, so the keys stand out by their style.
fn key_line() {
  runs = keys.flat_map(((key, action)) => {
    [Run { text: key, style: palette.strong }, Run { text: " {action} ", style: palette.muted }]
  })

  ui.styled_text(runs, wraps: false)
}

fn header(current: Scene) {
  ui.row(gap: 1, () => {
    ui.label("{current.clock(current.now)} MINUTES UNTIL THE RAIN", style: palette.strong)
    ui.label(current.setup.town.name, width: :fill)
    ui.label(radar_status(current))
  })

  if current.storm is some(title) {
    ui.label(" PRACTICE, not real weather: {title}  s storm  f +5 min  o radar", style: Style {
      color: :magenta,
      bold: true,
      reverse: true,
    })
  }

  trouble = Style { color: :red }
  if current.is_repeating { ui.label("The radar is repeating itself.", style: trouble) }
  if current.problem is some(problem) { ui.label(problem, style: trouble) }
}

fn radar_status(current: Scene) -> Text {
  age = current.now - (current.radar.newest_time() else return "no radar")
  outlook = current.outlook() else return "radar out of date"
  movement = wording.movement(outlook.velocity_at(current.setup.town.bounds().center()))
  "radar {wording.span(age)} old, {movement}"
}
