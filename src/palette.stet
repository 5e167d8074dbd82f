// How weather is drawn. Every difference that matters is in the characters as well as the colors.
import extra/tui { Color, Run, Style }
import ./grid { Weather }

pub const amber = Color.numbered(214)
pub const dry = Style { color: :green }
pub const wet = Style { color: :numbered(33) }
pub const muted = Style { dim: true }
pub const strong = Style { bold: true }
pub const alarm = Style { color: :red, bold: true, reverse: true }

// Observed rain is shaded, and forecast rain is hatched.
pub table Look | title: Str | color: Color | across: Str | down: Str | corners: [Str; 4] {
  observed     | "OBSERVED" | :cyan        | "━"         | "┃"       | ["┏", "┓", "┗", "┛"]
  forecast     | "FORECAST" | amber        | "╌"         | "╎"       | ["+", "+", "+", "+"]
}

pub table glyph(look: Look, weather: Weather) -> Str {
  _         | :dry      => " "
  _         | :unknown  => "?"
  :observed | :light    => "░"
  :observed | :moderate => "▒"
  :observed | :heavy    => "▓"
  :forecast | :light    => "/"
  :forecast | :moderate => "X"
  :forecast | :heavy    => "#"
}

// The map has its own dark ground, so it looks the same on light and dark terminals.
pub table ground(weather: Weather) -> Style {
  :dry      => Style { color: :numbered(250), background: :numbered(233) }
  :unknown  => Style { color: :numbered(244), background: :numbered(237) }
  :light    => Style { color: :numbered(39), background: :numbered(18) }
  :moderate => Style { color: :numbered(141), background: :numbered(55) }
  :heavy    => Style { color: :numbered(205), background: :numbered(125) }
}

// Returns one character of a strip, which shows the worst of the forecast weather that it spans.
pub fn strip_mark(span: [Weather]) -> Run {
  weather = span.max_by(each => Int(each)) else panic("a span isn't empty")
  if weather == :dry { return Run { text: "─", style: dry } }
  Run { text: glyph(:forecast, weather), style: ground(weather) }
}

test "no weather can be mistaken for another, nor forecast rain for observed rain" {
  (look, a, b) = (each(Look.all), each(Weather.all), each(Weather.all))
  expect (glyph(look, a) == glyph(look, b)) == (a == b)
  if a.is_wet { expect glyph(:observed, a) != glyph(:forecast, b) }
}
