// A line for each route, and then the chosen route's two trips from end to end, and when to leave.
import extra/term_ui as ui
import extra/tui { Run, Style }
import ./advice { Advice }
import ./controls { Controls }
import ./leaving
import ./paging
import ./palette
import ./radar { Outlook }
import ./scene { Scene }
import ./town { Route, Town }
import ./trip { Mode, Trip }
import ./wording

const strip_width = 24

table answer(given: Advice) -> (Str, Style) {
  :dry_either_way  => ("no need, dry either time", palette.dry)
  :only_dry_now    => ("NO, go now", palette.strong)
  :dry_later       => ("YES, it's dry then", palette.strong)
  :drier_later     => ("YES, less rain then", palette.strong)
  :wetter_later    => ("NO, more rain then", palette.strong)
  :same_either_way => ("no, about as wet", Style {})
  :cannot_tell     => ("can't tell", Style {})
}

// `max_lines` is how many routes there's room for.
pub fn show(edit chosen: Controls, current: Scene, max_lines: Size) {
  saved = current.setup.town
  count = saved.routes.size
  if count == 0 { return }
  if ui.is_pressed(:down) { chosen.route = (chosen.route + 1) % count }
  if ui.is_pressed(:up) { chosen.route = (chosen.route - 1).floor_mod(count) }
  if ui.is_pressed(:char('l')) { chosen.leaves_later = not chosen.leaves_later }
  if ui.is_pressed(:char('r')) { chosen.switch_mode() }
  if ui.is_pressed(:char('t')) { chosen.shows_clock_times = not chosen.shows_clock_times }

  outlook = current.outlook()
  heading = palette.muted
  title = if chosen.mode == :one_way { "  ROUTE" } else { "  THERE AND BACK" }
  line(title, heading, ("LEAVING NOW", heading), ("WOULD WAITING 10 MIN HELP?", heading))
  page = paging.page_of(chosen.route, count, max_lines)
  for index in page.first..page.end {
    route_line(outlook, saved, saved.routes[index], chosen.mode, index == chosen.route)
  }

  if page.note is some(note) { ui.label("  {note}, ↓ for more", style: palette.muted) }
  if outlook is some(fresh) {
    (route, mode) = (saved.routes[chosen.route], chosen.mode)
    trip_line(caption("now", not chosen.leaves_later), fresh, saved, route, mode, 0s)
    trip_line(caption("in 10 min", chosen.leaves_later), fresh, saved, route, mode, advice.wait)
    leave_line(current, fresh, route, mode, chosen.shows_clock_times)
  }
}

fn line(name: Str, style: Style, now: (Str, Style), later: (Str, Style)) {
  ui.row(gap: 1, () => {
    ui.label(name, style: style, width: :weighted(2))
    ui.label(now.0, style: now.1, width: :weighted(3))
    ui.label(later.0, style: later.1, width: :fixed(26))
  })
}

fn route_line(outlook: Outlook?, saved: Town, route: Route, mode: Mode, is_chosen: Bool) {
  minutes = trip.duration_of(route, mode).ms().ceil_div(60_000)
  name = "{if is_chosen { "▸" } else { " " }} {route.name}, {minutes} min"
  style = Style { bold: is_chosen }
  fresh = outlook else return line(name, style, ("not known", Style {}), ("", Style {}))
  (now, later) = (Trip.plan(fresh, route, mode, 0s), Trip.plan(fresh, route, mode, advice.wait))
  line(name, style, (verdict(now, saved), color_of(now)), answer(advice.compare(now, later)))
}

fn color_of(ride: Trip) -> Style {
  if ride.is_dry() { return palette.dry }
  if ride.first_rain() is none { Style {} } else { palette.wet }
}

fn verdict(ride: Trip, saved: Town) -> Text {
  stretch = ride.first_rain() else ride.first_unknown() else return "dry all the way"
  what = if stretch.weather.is_wet { "rain" } else { "unknown" }
  (point, meters) = stretch.entry()
  km = "km {meters / 1000}.{meters / 100 % 10}"
  place: Text = match stretch.stage {
    :way_out => if meters == 0 { "at start" } else { "at {km}" }
    :stop => "at the stop"
    :way_back => "on way back"
  }

  // The rain could begin anywhere on the unknown road. There's no room to say more of where.
  if ride.first_unknown() is some(gap) and gap.reached < stretch.reached {
    return "unknown, then rain {place}"
  }

  detail: Str? = match stretch.stage {
    :way_out => saved.nearest_neighborhood(point)
    :stop => none
    :way_back => km
  }

  if detail is some(more) { "{what} {place}, {more}" } else { "{what} {place}" }
}

fn caption(title: Str, is_on_map: Bool) -> Run {
  Run { text: "  {if is_on_map { "@" } else { " " }} {title.pad_end(10)}" }
}

fn leave_line(current: Scene, outlook: Outlook, route: Route, mode: Mode, by_clock: Bool) {
  marks = leaving.departures(outlook, route, mode)
  window = leaving.dry_window(marks).map(dry => {
    if by_clock { leaving.by_the_clock(outlook, route, mode, dry) } else { dry }
  })

  words = wording.departure(window, current)
  var runs: List<Run> = [caption("leave", false)]
  runs.append(marks.minutes.map(weather => palette.strip_mark([weather])))
  runs.push(Run { text: " {words}", style: if window is none { Style {} } else { palette.dry } })
  ui.styled_text(runs, wraps: false)
}

fn trip_line(title: Run, outlook: Outlook, saved: Town, route: Route, mode: Mode, delay: Duration) {
  ride = Trip.plan(outlook, route, mode, delay)
  words = match leaving.dry_stay(outlook, route, mode, delay) {
    some(minutes) => "rain on way back, dry if you stay {minutes} min"
    none => "{verdict(ride, saved)}{timing(ride)}"
  }

  var runs: List<Run> = [title]
  runs.append(strip(ride))
  runs.push(Run { text: " {words}", style: color_of(ride) })
  ui.styled_text(runs, wraps: false)
}

// Says how far into the ride its first rain comes.
fn timing(ride: Trip) -> Text {
  minutes = ((ride.first_rain() else return "").reached - ride.stretches[0].reached) / 1m
  if minutes == 0 { "" } else { ", {minutes} min in" }
}

// Each character stands for an equal share of the trip's time, and has every stretch that's ridden
// in it, so a short shower can't fall between two.
fn strip(ride: Trip) -> List<Run> {
  departure = ride.stretches[0].reached
  length = ride.stretches[ride.stretches.size - 1].left - departure
  List.filled_by(strip_width, index => {
    start = departure + length * index / strip_width
    end = departure + length * (index + 1) / strip_width
    palette.strip_mark(ride.stretches.filter_map(stretch => {
      is_ridden = length == 0s or (stretch.reached < end and start < stretch.left)
      if is_ridden { stretch.weather } else { none }
    }))
  })
}
