// The page that explains the marks and the keys.
import extra/term_ui as ui
import ./controls { Controls }

// The display is shared, so a page that someone left open closes again.
const open_time = 60s

const page = """
  ░▒▓    rain that the radar saw, in a solid border
  /X#    rain that's forecast, in a dashed border
  ?      not known, which doesn't mean dry
  A B    saved places
  • *    the chosen route: • where you'd stay dry, * where you'd get wet
  @      where you'd be at the time of a forecast frame
  leave  a mark for leaving in 0, 1 … 30 minutes, with that trip's worst
         weather. A + means that it may be dry for longer.
  stay   the whole stop, under shelter, that gives a dry ride back

  ↑ ↓    choose a route                   Space  pause or play the loop
  l      leave now, or later              ← →    step through its frames
  r      there and back, or one way       n      show the newest grid
  t      leave by the clock, or minutes   z      zoom out or in
  Tab    choose a place                   ? Esc  close this page

  The forecast moves the rain that's there. It can't see a storm that
  hasn't formed yet.
  """

pub fn show(edit chosen: Controls) {
  if ui.is_pressed(:char('?')) { chosen.shows_help = not chosen.shows_help }
  if not chosen.shows_help { return }

  ui.overlay(:center, () => ui.panel("Help", padding: (1, 0), () => {
    for line in page.lines() { ui.label(line) }
  }))

  if ui.is_pressed(:escape) or ui.after("help", open_time) { chosen.shows_help = false }
}
