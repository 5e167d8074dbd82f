// Tells still echoes, such as masts and hilltops, from the rest of the rain. It goes by outlines
// and never by rates, since an echo's strength may flicker.
import ./geometry { Point }
import ./grid { Grid, Rate, Weather }

// In this time, rain at 6 km/h crosses a 1 km cell in any direction.
const standing_time = 15m

type Cell { column: Int, row: Int }

// The steps from a cell to its neighbors, in columns and rows.
const steps: [(Int, Int)] = [(-1, -1), (0, -1), (1, -1), (-1, 0), (1, 0), (-1, 1), (0, 1), (1, 1)]

// `centers` are those of the echoes' cells. `is_confirmed` is false while the grids span less than
// `standing_time`, since slow rain may not have shown its motion yet.
pub type Echoes { centers: Set<Point>, pub readonly is_confirmed: Bool }

pub fn Echoes.empty() -> Echoes { Echoes { centers: Set(), is_confirmed: false } }

// The grids run from oldest to newest, and don't have to cover the same ground.
pub fn Echoes.find(scans: [Frozen<Grid>]) -> Echoes {
  if scans.size < 2 { return Echoes.empty() }

  min_span = min(span_of(scans), standing_time)
  var centers = Set<Point>()
  for scan in scans {
    for blob in blobs_in(scan.value) {
      // An echo is in most of the grids, and only has to be compared with them once.
      is_known = blob.cells.all(cell => centers.has(cell.center(scan.value)))
      if not is_known and blob.is_still(scans, min_span) {
        for cell in blob.cells { centers.add(cell.center(scan.value)) }
      }
    }
  }

  Echoes { centers, is_confirmed: min_span == standing_time }
}

// Returns the grid as it would be without the echoes. One that stands alone leaves dry ground, but
// one that touches other rain may be hiding some of it, and leaves a blind spot.
pub fn Echoes.removed_from(self, take scan: Frozen<Grid>) -> Frozen<Grid> {
  if @centers.is_empty() { return scan }

  var rates = copy scan.rates
  for blob in blobs_in(scan.value) {
    still = blob.cells.filter(cell => @centers.has(cell.center(scan.value)))
    for cell in still {
      rates[cell.index(scan.value)] = if still.size == blob.cells.size { 0 } else { none }
    }
  }

  Frozen.of(Grid { ..scan.value, rates })
}

// Returns a grid that's dry everywhere but at the echoes, or none if there aren't any.
pub fn Echoes.alone_in(self, scan: Grid) -> Grid? {
  if @centers.is_empty() { return none }

  rates: List<Rate?> = List.filled_by(scan.rates.size, index => {
    is_echo = @centers.has(Cell.at(scan, index).center(scan))
    if is_echo { scan.rates[index] } else { 0 }
  })

  Grid { ..scan, rates }
}

// All the wet cells of `scan` that touch each other, by their sides or their corners. `is_in_view`
// says that more of its outline is next to dry ground than to unseen ground.
type Blob { scan: read Grid, cells: List<Cell>, is_in_view: Bool }

fn blobs_in(scan: Grid) -> List<Blob> {
  var blobs = List<Blob>(), is_unclaimed = scan.rates.map(rate => Weather.of(rate).is_wet)
  for first in 0..is_unclaimed.size {
    if not replace(edit is_unclaimed[first], false) { continue }

    var cells: List<Cell> = [Cell.at(scan, first)], done = 0, dry = 0, unseen = 0
    while done < cells.size {
      for step in steps {
        near = cells[done].moved(step)
        match near.weather(scan) {
          :dry => dry += 1
          :unknown => unseen += 1
          else => if replace(edit is_unclaimed[near.index(scan)], false) { cells.push(near) }
        }
      }

      done += 1
    }

    blobs.push(Blob { scan, cells, is_in_view: dry > unseen })
  }

  blobs
}

fn Blob.is_still(self, scans: [Frozen<Grid>], min_span: Duration) -> Bool {
  // Rain that fills the radar's view keeps its outline however it moves.
  if not @is_in_view { return false }

  // A shower that comes to the same place as an earlier one leaves it dry in between.
  wet = scans.filter(other => @cells.all(cell => @shows_rain(other.value, cell)))
  wet.size * 2 > scans.size
    and span_of(wet) >= min_span
    and wet.any(other => other.time != @scan.time and @has_outline_in(other.value))
}

fn span_of(scans: [Frozen<Grid>]) -> Duration { scans[scans.size - 1].time - scans[0].time }

fn Blob.has_outline_in(self, other: Grid) -> Bool {
  @cells.all(cell => steps.all(step => {
    near = cell.moved(step)
    @shows_rain(other, near) == near.weather(@scan).is_wet
  }))
}

// Whether another grid has rain on the ground of one of this grid's cells.
fn Blob.shows_rain(self, other: Grid, cell: Cell) -> Bool {
  center = cell.center(@scan)
  same = Cell { column: other.column_of(center.east), row: other.row_of(center.north) }
  same.weather(other).is_wet
}

fn Cell.at(scan: Grid, index: Int) -> Cell {
  Cell { column: index % scan.columns, row: index / scan.columns }
}

fn Cell.index(self, scan: Grid) -> Int { @row * scan.columns + @column }

fn Cell.weather(self, scan: Grid) -> Weather { Weather.of(scan.rate(@column, @row)) }

fn Cell.center(self, scan: Grid) -> Point {
  size = scan.cell_size
  scan.corner.moved(@column * size + size / 2, @row * size + size / 2)
}

fn Cell.moved(self, step: (Int, Int)) -> Cell {
  Cell { column: @column + step.0, row: @row + step.1 }
}
