// A line for each route, and then the chosen route's two trips from end to end, and when to leave.
import extra/term_ui as ui
import extra/tui { Run, Style }
import ./advice { Advice }
import ./controls { Controls }
import ./leaving
import ./paging
import ./palette
import ./radar { Outlook }
import ./scene { Scene }
import ./town { Route, Town }
import ./trip { Mode, Trip }
import ./wording

const strip_width = 24

table style_of(given: Advice) -> Style {
  :dry_either_way                  => palette.dry
  :only_dry_now or :dry_later or :drier_later or :wetter_later => palette.strong
  :same_either_way or :cannot_tell => Style {}
}

// A route as it's ridden under one forecast, whenever the rider sets off.
type Journey { outlook: read Outlook, route: read Route, mode: Mode }

fn Journey.leaving_in(self, delay: Duration) -> Trip { Trip.plan(@outlook, @route, @mode, delay) }

// `max_lines` is how many routes there's room for.
pub fn show(edit chosen: Controls, current: Scene, max_lines: Size) {
  saved = current.setup.town
  count = saved.routes.size
  if count == 0 { return }
  if ui.is_pressed(:down) { chosen.route = (chosen.route + 1) % count }
  if ui.is_pressed(:up) { chosen.route = (chosen.route - 1).floor_mod(count) }
  if ui.is_pressed(:char('l')) { chosen.leaves_later = not chosen.leaves_later }
  if ui.is_pressed(:char('r')) { chosen.switch_mode() }
  if ui.is_pressed(:char('t')) { chosen.shows_clock_times = not chosen.shows_clock_times }

  outlook = current.outlook()
  heading = palette.muted
  title = if chosen.mode == :one_way { "  ROUTE" } else { "  THERE AND BACK" }
  line(title, heading, ("LEAVING NOW", heading), ("WOULD WAITING 10 MIN HELP?", heading))
  page = paging.page_of(chosen.route, count, max_lines)
  for index in page.first..page.end {
    route_line(outlook, saved, saved.routes[index], chosen.mode, index == chosen.route)
  }

  if page.note is some(note) { ui.label("  {note}, ↓ for more", style: palette.muted) }
  if outlook is some(fresh) {
    journey = Journey { outlook: fresh, route: saved.routes[chosen.route], mode: chosen.mode }
    trip_line(caption("now", not chosen.leaves_later), journey, 0s, saved)
    trip_line(caption("in 10 min", chosen.leaves_later), journey, advice.wait, saved)
    leave_line(journey, current, chosen.shows_clock_times)
  }
}

fn line(name: Str, style: Style, now: (Str, Style), later: (Str, Style)) {
  ui.row(gap: 1, () => {
    ui.label(name, style: style, width: :weighted(2))
    ui.label(now.0, style: now.1, width: :weighted(3))
    ui.label(later.0, style: later.1, width: :fixed(26))
  })
}

fn route_line(outlook: Outlook?, saved: Town, route: Route, mode: Mode, is_chosen: Bool) {
  minutes = trip.duration_of(route, mode).ms().ceil_div(60_000)
  name = "{if is_chosen { "▸" } else { " " }} {route.name}, {minutes} min"
  style = Style { bold: is_chosen }
  fresh = outlook else return line(name, style, ("not known", Style {}), ("", Style {}))
  journey = Journey { outlook: fresh, route, mode }
  now = journey.leaving_in(0s)
  given = advice.compare(now, journey.leaving_in(advice.wait))
  verdict = wording.verdict(now, saved)
  line(name, style, (verdict, color_of(now)), (wording.answer(given), style_of(given)))
}

fn color_of(ride: Trip) -> Style {
  if ride.is_dry() { return palette.dry }
  if ride.first_rain() is none { Style {} } else { palette.wet }
}

fn caption(title: Str, is_on_map: Bool) -> Run {
  Run { text: "  {if is_on_map { "@" } else { " " }} {title.pad_end(10)}" }
}

fn leave_line(journey: Journey, current: Scene, by_clock: Bool) {
  Journey { outlook, route, mode } = journey
  marks = leaving.departures(outlook, route, mode)
  window = leaving.dry_window(marks).map(dry => {
    if by_clock { leaving.by_the_clock(outlook, route, mode, dry) } else { dry }
  })

  words = wording.departure(window, current)
  var runs: List<Run> = [caption("leave", false)]
  runs.append(marks.minutes.map(weather => palette.strip_mark([weather])))
  runs.push(Run { text: " {words}", style: if window is none { Style {} } else { palette.dry } })
  ui.styled_text(runs, wraps: false)
}

fn trip_line(title: Run, journey: Journey, delay: Duration, saved: Town) {
  ride = journey.leaving_in(delay)
  stay = leaving.dry_stay(journey.outlook, journey.route, journey.mode, delay)
  words = wording.trip_summary(ride, stay, saved)

  var runs: List<Run> = [title]
  runs.append(strip(ride))
  runs.push(Run { text: " {words}", style: color_of(ride) })
  ui.styled_text(runs, wraps: false)
}

// Each character stands for an equal share of the trip's time, and has every stretch that's ridden
// in it, so a short shower can't fall between two.
fn strip(ride: Trip) -> List<Run> {
  departure = ride.stretches[0].reached
  length = ride.stretches[ride.stretches.size - 1].left - departure
  List.filled_by(strip_width, index => {
    start = departure + length * index / strip_width
    end = departure + length * (index + 1) / strip_width
    palette.strip_mark(ride.stretches.filter_map(stretch => {
      is_ridden = length == 0s or (stretch.reached < end and start < stretch.left)
      if is_ridden { stretch.weather } else { none }
    }))
  })
}
