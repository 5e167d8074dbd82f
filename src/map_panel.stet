// The map, in a border that says which frame of the loop it shows.
import extra/term_ui as ui
import extra/tui { Frame, Run, Style }
import ./advice
import ./chart { Chart }
import ./controls { Controls }
import ./grid { Weather }
import ./palette { Look }
import ./reel { Slide }
import ./scene { Scene }
import ./trip { Trip }
import ./wording

const slide_time = 600ms

// The loop rests on the newest grid, where fact turns into forecast.
const newest_grid_time = 1800ms

// The display is shared, so a loop that someone left paused starts again.
const pause_time = 60s

// The meters that are shown around the town.
const close_margin = 1500
const wide_margin = 25_000

// The columns of the top border that are kept for the title.
const title_room = 30

pub fn show(edit chosen: Controls, current: Scene) {
  all = reel.slides(current.radar, current.outlook())
  run_loop(edit chosen, current, all)
  ui.canvas((edit frame) => draw(edit frame, chosen, current, all))
}

fn run_loop(edit chosen: Controls, current: Scene, all: [Slide]) {
  shown_time = reel.step(all, chosen.shown_time, 0)
  if chosen.is_paused {
    if ui.after("pause at {shown_time?.ms() else 0}", pause_time) { chosen.is_paused = false }
  } else {
    is_newest = shown_time == current.radar.newest_time()
    period = if is_newest { newest_grid_time } else { slide_time }
    if ui.every("loop {is_newest}", period) { chosen.advance(all) }
  }

  if ui.is_pressed(:char(' ')) { chosen.is_paused = not chosen.is_paused }
  if ui.is_pressed(:left) { chosen.step_by_hand(all, -1) }
  if ui.is_pressed(:right) { chosen.step_by_hand(all, 1) }
  if ui.is_pressed(:char('n')) { chosen.show_newest_grid() }
  if ui.is_pressed(:char('z')) { chosen.is_wide = not chosen.is_wide }
}

fn draw(edit frame: Frame, chosen: Controls, current: Scene, all: [Slide]) {
  if frame.columns < 3 or frame.rows < 3 { return }
  position = reel.position(all, chosen.shown_time)
  slide = position.map(index => all[index])
  frame.put_frame(1, 1, chart_of(slide, chosen, current, frame.columns - 2, frame.rows - 2).frame)

  look = if slide is some(shown) { chart.look_of(shown) } else { :observed }
  draw_border(edit frame, look)
  dots = progress_dots(all, position, frame.columns - title_room)
  frame.put_row(frame.columns - dots.size - 1, 0, dots)
  tag_style = Style { color: look.color, bold: true, reverse: true }
  frame.put(1, 0, " {title(slide, current)} ", tag_style)
  frame.put_row(1, frame.rows - 1, legend(look))
  if chosen.is_paused {
    frame.put(frame.columns - 9, frame.rows - 1, " paused ", tag_style)
  }
}

fn chart_of(slide: Slide?, chosen: Controls, current: Scene, columns: Size, rows: Size) -> Chart {
  area = current.setup.town.bounds().grown(if chosen.is_wide { wide_margin } else { close_margin })
  var map = Chart.new(slide, area, columns, rows)
  ride = chosen_trip(chosen, current)
  if ride is some(planned) { map.add_trip(planned) }
  map.add_town(current.setup.town)
  if slide is some(:predicted(_, time)) and ride?.position(time - current.now) is some(point) {
    map.add_rider(point)
  }

  map
}

fn chosen_trip(chosen: Controls, current: Scene) -> Trip? {
  route = try current.setup.town.routes.get(chosen.route)
  Trip.plan(
    try current.outlook(),
    route,
    chosen.mode,
    if chosen.leaves_later { advice.wait } else { 0s },
  )
}

fn title(slide: Slide?, current: Scene) -> Text {
  shown = slide else return "NO RADAR"
  offset = shown.time() - current.now.round_down(1m)
  "{chart.look_of(shown).title} {current.clock(shown.time())} {wording.relative(offset)}"
}

fn draw_border(edit frame: Frame, look: Look) {
  style = Style { color: look.color }
  edge = look.across.repeat(frame.columns - 2)
  frame.put(0, 0, "{look.corners[0]}{edge}{look.corners[1]}", style)
  frame.put(0, frame.rows - 1, "{look.corners[2]}{edge}{look.corners[3]}", style)
  for row in 1..frame.rows - 1 {
    frame.put(0, row, look.down, style)
    frame.put(frame.columns - 1, row, look.down, style)
  }
}

// Returns a dot for each slide, or one for several if there's less room.
fn progress_dots(all: [Slide], position: Size?, room: Int) -> List<Run> {
  count = room.clamp(0, all.size)
  List.filled_by(count, dot => {
    (first, end) = (dot * all.size / count, (dot + 1) * all.size / count)
    if position is some(shown) and first <= shown < end { return Run { text: "█" } }
    look = chart.look_of(all[first])
    Run { text: if look == :observed { "•" } else { "◦" }, style: Style { color: look.color } }
  })
}

fn legend(look: Look) -> List<Run> {
  var runs: List<Run> = [Run { text: " " }]
  for weather in [Weather.light, :moderate, :heavy, :unknown] {
    runs.push(Run { text: palette.glyph(look, weather), style: palette.ground(weather) })
    runs.push(Run { text: "{weather.name} " })
  }

  runs
}
