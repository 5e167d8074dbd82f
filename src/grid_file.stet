// Reads an ESRI ASCII grid of rainfall in mm/h, and the scan's time from its file's name.
import time
import ./geometry { Coordinate, Point }
import ./grid { CellSize, Grid, Rate }

pub const extension = ".asc"

// No rain is this heavy, so a larger number is some radar's code for "no data".
const max_mm_per_hour = 900.0

pub type Problem =
  | not_text
  | unfinished
  | missing_header(Text)
  | bad_header(Text)
  | bad_value(line_number: Int)
  | wrong_count(found: Int, expected: Int)

pub fn Problem.message(self) -> Text {
  match self {
    :not_text => "it isn't text"
    :unfinished => "its last line isn't finished"
    :missing_header(name) => "it has no {name}"
    :bad_header(name) => "its {name} isn't valid"
    :bad_value(line_number) => "line {line_number} has a value that isn't a number"
    :wrong_count(found, expected) => "it has {found} values instead of {expected}"
  }
}

// Reads a name such as 20270109T1405Z.asc.
pub fn time_in_name(name: Str) -> Moment? {
  stamp = (try name.strip_suffix(extension)).bytes
  if stamp.size != 14 or stamp[8] != 'T' or stamp[13] != 'Z' { return none }
  day = try stamp[..8].parse_digits(10)
  clock = try stamp[9..13].parse_digits(10)
  date = try time.Date.of(day / 10_000, day / 100 % 100, day % 100)
  date.at(try time.TimeOfDay.of(clock / 100, clock % 100, 0))
}

const header_names: [Str] = [
  "ncols", "nrows", "xllcorner", "yllcorner", "xllcenter", "yllcenter", "cellsize", "nodata_value",
]

type Header { values: Map<Text, F64> }

// Tools that work in floats write a missing value as nan, or sometimes as inf.
fn number_in(word: Str) -> F64? {
  if word.to_float() is some(number) { return number }
  if word.trim_prefix("-").lower_ascii() is "nan" | "inf" { F64.nan() } else { none }
}

// Returns the name and the value, or none if this isn't a line of the header.
fn header_entry(line: Str) -> (Text, F64)? {
  [word, digits] = line.words().list() else return none
  name = word.lower_ascii()
  if not header_names.has(name) { return none }
  (name, number_in(digits) else fail Problem.bad_header(name))
}

fn Header.number(self, name: Str) -> F64 {
  @values.get(name) else fail Problem.missing_header(name)
}

// A cell size that isn't whole is refused, which also keeps out grids that are in degrees.
fn Header.whole_number(self, name: Str, high: Int) -> Int {
  require high >= 1

  number = @number(name)
  if number != number.floor() { fail Problem.bad_header(name) }
  number.to_int(1, high) else fail Problem.bad_header(name)
}

// Returns the grid's west edge for "x", and its south edge for "y". A header gives either that, or
// the center of the first cell.
fn Header.edge(self, axis: Str, cell_size: CellSize) -> Coordinate {
  is_centered = @values.has("{axis}llcenter")
  name = if is_centered { "{axis}llcenter" } else { "{axis}llcorner" }
  inset = if is_centered { F64(cell_size) / 2.0 } else { 0.0 }
  meters = (@number(name) - inset).round().to_int() else fail Problem.bad_header(name)
  Coordinate.of(meters) else fail Problem.bad_header(name)
}

// Returns none for any of the ways in which radars mark a cell that they couldn't measure.
fn rate_of(mm_per_hour: F64, no_data: F64?) -> Rate? {
  if mm_per_hour == no_data or not (0.0 <= mm_per_hour <= max_mm_per_hour) { return none }
  Rate((mm_per_hour * 10.0).round().to_int() else panic("the rate is in range"))
}

pub fn parse(bytes: [u8], scanned_at: Moment) -> Grid {
  text = bytes.utf8() else fail Problem.not_text

  // A file that's still being written may stop inside its last number, turning 0.8 into 0.
  if not text.ends_with("\n") { fail Problem.unfinished }

  var header = Header { values: Map() }, rates = List<Rate?>()
  for index, line in text.lines() {
    if rates.is_empty() and header_entry(line) is some((name, value)) {
      header.values[name] = value
      continue
    }

    no_data = header.values.get("nodata_value")
    for word in line.words() {
      rates.push(rate_of(number_in(word) else fail Problem.bad_value(index + 1), no_data))
    }
  }

  columns = header.whole_number("ncols", i32.max_value())
  rows = header.whole_number("nrows", i32.max_value())
  cell_size = CellSize(header.whole_number("cellsize", grid.max_cell_size))
  corner = Point { east: header.edge("x", cell_size), north: header.edge("y", cell_size) }
  if rates.size != columns * rows { fail Problem.wrong_count(rates.size, columns * rows) }

  // The file has its northernmost row first.
  var from_south = List<Rate?>()
  for row in reverse 0..rows { from_south.extend(rates[row * columns..(row + 1) * columns]) }
  Grid { time: scanned_at, corner, cell_size, columns, rows, rates: from_south }
}
