// Draws one slide's weather, with the town on top of it.
import unicode
import extra/tui { Color, Frame, Style }
import ./geometry { Area, Point }
import ./grid { Weather }
import ./palette { Look }
import ./reel { Slide }
import ./town { Town }
import ./trip { Trip }

const white = Color.numbered(231)
const yellow = Color.numbered(226)

// A character's column and row, from the top left.
type Spot = (Int, Int)

// `scale` is the meters in a column. A row is twice that, as characters are twice as tall as wide.
type Viewport { top_left: Point, scale: Int } where scale > 0

fn Viewport.around(area: Area, columns: Int, rows: Int) -> Viewport {
  scale = max(area.width() / max(columns, 1), area.height() / max(2 * rows, 1)) + 1
  Viewport { top_left: area.center().moved(-columns * scale / 2, rows * scale - 1), scale }
}

fn Viewport.spot_of(self, point: Point) -> Spot {
  (
    (point.east - @top_left.east).floor_div(@scale),
    (@top_left.north - point.north).floor_div(2 * @scale),
  )
}

// A character shows the worst weather on all of its ground, so zooming out hides nothing.
fn Viewport.ground_under(self, column: Int, row: Int) -> Area {
  corner = @top_left.moved(column * @scale, -row * 2 * @scale)
  corner.area().joined(corner.moved(@scale - 1, 1 - 2 * @scale).area())
}

pub fn look_of(slide: Slide) -> Look {
  match slide {
    :observed(_) => :observed
    :predicted(_, _) => :forecast
  }
}

// `taken` has the spots that a neighborhood's name should stay off.
pub type Chart {
  pub readonly frame: Frame,
  viewport: Viewport,
  weather: List<Weather>,
  taken: Set<Spot> = Set(),
}

// With no slide, nothing is known anywhere.
pub fn Chart.new(slide: Slide?, area: Area, columns: Size, rows: Size) -> Chart {
  viewport = Viewport.around(area, columns, rows)
  look = if slide is some(shown) { look_of(shown) } else { :observed }
  var frame = Frame.new((columns, rows)), weather = List<Weather>()
  for row in 0..rows {
    for column in 0..columns {
      here = slide?.weather_in(viewport.ground_under(column, row)) else :unknown
      frame.put(column, row, palette.glyph(look, here), palette.ground(here))
      weather.push(here)
    }
  }

  Chart { frame, viewport, weather }
}

fn Chart.weather_at(self, spot: Spot) -> Weather? {
  (column, row) = spot
  is_inside = 0 <= column < @frame.columns and 0 <= row < @frame.rows
  if is_inside { @weather[row * @frame.columns + column] } else { none }
}

// Draws one character over the color of the weather that's there.
fn Chart.mark(edit self, point: Point, symbol: Str, style: Style) {
  spot = @viewport.spot_of(point)
  background = palette.ground(@weather_at(spot) else return).background
  @frame.put(spot.0, spot.1, symbol, Style { ..style, background })
  @taken.add(spot)
}

// Writes a name at the point, or a row above or below it. It's left out if there's no room.
fn Chart.label(edit self, point: Point, name: Str) {
  (middle, level) = @viewport.spot_of(point)
  width = tui.display_width(name)
  first = max(min(middle - width / 2, @frame.columns - width), 0)
  row = [level, level - 1, level + 1].first_where(row => @has_room(first, row, width)) else return

  var column = first
  for letter in unicode.graphemes(name) {
    background = palette.ground(@weather_at((column, row)) else break).background
    @frame.put(column, row, letter, Style { color: :numbered(252), background })
    column += tui.display_width(letter)
  }

  for used in first - 1..=first + width { @taken.add((used, row)) }
}

fn Chart.has_room(self, first: Int, row: Int, width: Int) -> Bool {
  every column in first..first + width {
    @weather_at((column, row)) is not none and not @taken.has((column, row))
  }
}

// The letter that stands for a place, on the map and in the list.
pub fn place_letter(index: Size) -> Text {
  if index < 26 { "{Char(u8('A' + index))}" } else { "+" }
}

pub fn Chart.add_town(edit self, saved: Town) {
  // Where places share a character, the earlier one shows.
  for index, place in reverse saved.places {
    @mark(place.point(), place_letter(index), Style { color: white, bold: true, reverse: true })
  }

  for neighborhood in saved.neighborhoods { @label(neighborhood.point(), neighborhood.name) }
}

// The route's marks are the same in every frame. They show the weather that the rider meets.
pub fn Chart.add_trip(edit self, ride: Trip) {
  // Where stretches share a character, as they do on a round trip, the worst is drawn last.
  for stretch in ride.stretches.sorted_by(stretch => Int(stretch.weather)) {
    (symbol, color) = route_mark(stretch.weather)
    @mark(stretch.entry().0, symbol, Style { color, bold: true })
  }
}

pub fn Chart.add_rider(edit self, point: Point) {
  @mark(point, "@", Style { color: yellow, bold: true, reverse: true })
}

table route_mark(weather: Weather) -> (Str, Color) {
  :dry                          => ("•", white)
  :unknown                      => ("?", white)
  :light or :moderate or :heavy => ("*", yellow)
}
