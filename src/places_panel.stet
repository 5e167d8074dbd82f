// The countdowns: one place's in large digits, and then a line for each place.
import extra/term_ui as ui
import extra/tui { Frame, Run, Style }
import ./chart
import ./controls { Controls }
import ./countdown { Timeline }
import ./palette
import ./paging
import ./radar { Outlook }
import ./scene { Scene }
import ./town { Place }
import ./wording

const width = 34

// Each character of a place's strip stands for this many minutes.
const strip_minutes = 2

table large_digit(digit: Char) -> [Str; 3] {
  '0'  => ["█▀█", "█ █", "█▄█"]
  '1'  => ["▀█ ", " █ ", "▄█▄"]
  '2'  => ["▀▀█", "█▀▀", "█▄▄"]
  '3'  => ["▀▀█", " ▀█", "▄▄█"]
  '4'  => ["█ █", "▀▀█", "  █"]
  '5'  => ["█▀▀", "▀▀█", "▄▄█"]
  '6'  => ["█▀▀", "█▀█", "█▄█"]
  '7'  => ["▀▀█", " ▄▀", " █ "]
  '8'  => ["█▀█", "█▀█", "█▄█"]
  '9'  => ["█▀█", "▀▀█", "▄▄█"]
  else => ["▀▀█", " █▀", " ▄ "]
}

pub fn show(edit chosen: Controls, current: Scene) {
  places = current.setup.town.places
  if ui.is_pressed(:tab) { chosen.place = (chosen.place + 1) % places.size }

  outlook = current.outlook()
  ui.column(width: :fixed(width), () => {
    if outlook is some(fresh) {
      featured(fresh, places[chosen.place])
    } else {
      no_countdowns(current)
    }

    ui.label("")
    ui.with_size((_, rows) => {
      page = paging.page_of(chosen.place, places.size, rows)
      for index in page.first..page.end { place_line(outlook, places[index], index, chosen) }
      if page.note is some(note) { ui.label("{note}, Tab for more", style: palette.muted) }
    })
  })
}

fn no_countdowns(current: Scene) {
  newest = current.radar.newest_time()
  ui.label(if newest is none { "NO RADAR" } else { "RADAR OUT OF DATE" }, palette.alarm, :center)
  if newest is some(time) {
    ui.text("The newest grid is from {wording.relative(time - current.now)}.")
  }

  ui.text("There are no countdowns until a fresh grid arrives.")
}

fn featured(outlook: Outlook, place: Place) {
  timeline = Timeline.at(outlook, place.point())
  ui.label(place.name, style: palette.strong)
  ui.canvas(height: :fixed(3), (edit frame) => draw_countdown(edit frame, timeline))
  ui.styled_text(strip(timeline), wraps: false)
  ui.label("now    forecast +30 min     +60", style: palette.muted)
}

fn draw_countdown(edit frame: Frame, timeline: Timeline) {
  (number, meaning) = wording.headline(timeline.countdown())
  style = urgency(timeline)
  var column = 0
  for digit in number.chars {
    for row, line in large_digit(digit) { frame.put(column, row, line, style) }
    column += 4
  }

  frame.put(column + 1, 0, meaning, Style { ..style, bold: true })
  for row, line in wording.details(timeline) { frame.put(column + 1, row + 1, line, Style {}) }
}

fn urgency(timeline: Timeline) -> Style {
  match timeline.countdown() {
    :rain_in(_) => Style { color: palette.amber }
    :dry_in(_) | :rain_for(_) => palette.wet
    :dry_for(_) => if timeline.first_rain() is none {
      palette.dry
    } else {
      Style { color: palette.amber }
    }
    :not_known => Style {}
  }
}

fn strip(timeline: Timeline) -> List<Run> {
  timeline.minutes.chunks(strip_minutes).map(minutes => palette.strip_mark(minutes))
}

fn place_line(outlook: Outlook?, place: Place, index: Size, chosen: Controls) {
  ui.row(gap: 1, () => {
    ui.label(chart.place_letter(index), style: Style { bold: true, reverse: true })
    ui.label(place.name, style: Style { underline: index == chosen.place }, width: :fill)
    if outlook is some(fresh) {
      timeline = Timeline.at(fresh, place.point())
      ui.label(wording.summary(timeline), style: urgency(timeline))
    }
  })
}
