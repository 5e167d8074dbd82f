// Tells still echoes, such as masts and hilltops, from the rest of the rain. It goes by outlines
// and never by rates, since an echo's strength may flicker. A blob is a group of wet cells that
// touch.
import ./geometry { Point }
import ./grid { Grid, Rate, Weather, has_same_layout, is_dry_cell, is_wet_cell }

// In this time, rain at 6 km/h crosses a 1 km cell in any direction.
const standing_time = 15m

// A blob with no more cells than this could be a hilltop.
const small_blob = 20

type Cell { column: Int, row: Int }

// The steps from a cell to its neighbors, in columns and rows.
const steps: [(Int, Int)] = [(-1, -1), (0, -1), (1, -1), (-1, 0), (1, 0), (-1, 1), (0, 1), (1, 1)]

// `centers` are those of the echoes' cells. `suspects` has those and the ground of any blob that
// could be either rain or an echo, because it wavers or may blink. `is_confirmed` is false while
// the grids span less than `standing_time`, since slow rain may not have shown its motion yet.
pub type Echoes { centers: Set<Point>, suspects: Set<Point>, pub readonly is_confirmed: Bool }

pub fn Echoes.empty() -> Echoes {
  Echoes { centers: Set(), suspects: Set(), is_confirmed: false }
}

// Whether this cell is wet in the grid, and is one of the echoes.
pub spec fn Echoes.has_cell(self, scan: Grid, column: Int, row: Int) -> Bool {
  is_wet_cell(scan, column, row) and @centers.has(Cell { column, row }.center(scan))
}

// Whether `cleared` is the same as `scan`, apart from the echoes' wet cells.
pub spec fn Echoes.account_for(self, cleared: Grid, scan: Grid) -> Bool {
  is_cleared(cleared, scan, @centers)
}

spec fn is_cleared(cleared: Grid, scan: Grid, centers: Set<Point>) -> Bool {
  has_same_layout(cleared, scan) and every row in 0..scan.rows {
    every column in 0..scan.columns {
      cleared.rate(column, row) == scan.rate(column, row)
        or (is_wet_cell(scan, column, row) and centers.has(Cell { column, row }.center(scan)))
    }
  }
}

// Whether these echoes could be taken for still in those grids.
pub spec fn Echoes.stay_put_in(self, scans: [Frozen<Grid>]) -> Bool {
  every center in @centers { stays_put(scans, center) }
}

// Whether more than half of the grids have rain at this point, two of them 15 minutes apart or
// more.
spec fn stays_put(scans: [Frozen<Grid>], point: Point) -> Bool { wet_for(scans, point, 15m) }

spec fn wet_for(scans: [Frozen<Grid>], point: Point, span: Duration) -> Bool {
  scans.count(scan => is_wet_at(scan.value, point)) * 2 > scans.size and any first in scans {
    any last in scans {
      is_wet_at(first.value, point)
        and is_wet_at(last.value, point)
        and last.time - first.time >= span
    }
  }
}

spec fn is_wet_at(scan: Grid, point: Point) -> Bool {
  column = (point.east - scan.corner.east).floor_div(scan.cell_size)
  row = (point.north - scan.corner.north).floor_div(scan.cell_size)
  0 <= column < scan.columns
    and 0 <= row < scan.rows
    and scan.rates[row * scan.columns + column] is some(tenths)
    and tenths >= 2
}

// The grids run from oldest to newest, and don't have to cover the same ground.
pub fn Echoes.find(scans: [Frozen<Grid>]) -> Echoes {
  claim if result.is_confirmed { result.stay_put_in(scans) }

  if scans.size < 2 { return Echoes.empty() }

  min_span = min(span_of(scans), standing_time)
  var centers = Set<Point>(), blinking = Set<Point>(), wavering = List<Blob>()
  for scan in scans {
    invariant every center in centers { wet_for(scans, center, min_span) }

    for blob in blobs_in(scan.value) {
      // An echo is in most of the grids, and only has to be compared with them once.
      if not blob.is_among(centers) {
        if blob.is_still(scans, min_span) {
          blob.add_to(edit centers)
        } else if blob.may_blink(scans) {
          blob.add_to(edit blinking)
        }
      }

      if blob.wavers(scans) { wavering.push(blob) }
    }
  }

  suspects = centers.union(blinking).union(wavering_ground(wavering, scans, centers))
  Echoes { centers, suspects, is_confirmed: min_span == standing_time }
}

// A slow storm wavers in the middle grid, since it's near there in all the others. So a large blob
// has to waver in half of them. A small one may be under passing rain in all but one.
fn wavering_ground(wavering: [Blob], scans: [Frozen<Grid>], centers: Set<Point>) -> Set<Point> {
  var counts = Map<Point, Int>(), ground = Set<Point>()
  for blob in wavering {
    for cell in blob.cells { counts.increment(cell.center(blob.scan)) }
  }

  for blob in wavering {
    if blob.is_among(centers) { continue }
    for cell in blob.cells {
      center = cell.center(blob.scan)
      is_often = blob.cells.size <= small_blob or counts[center] * 2 >= scans.size
      if is_often and blob.stays_wet(scans, cell) {
        ground.add(center)
        for step in steps { ground.add(cell.moved(step).center(blob.scan)) }
      }
    }
  }

  ground
}

// Returns the grid as it would be without the echoes. One that stands alone leaves dry ground, but
// one that touches other rain may be hiding some of it, and leaves a blind spot.
pub fn Echoes.removed_from(self, take scan: Frozen<Grid>) -> Frozen<Grid> {
  claim @account_for(result.value, (old scan).value)

  without(scan, @centers)
}

// The same, but it also takes out what's only suspected. Tracks are made from what's left, and
// patches are matched in it.
pub fn Echoes.suspects_removed_from(self, take scan: Frozen<Grid>) -> Frozen<Grid> {
  without(scan, @suspects)
}

fn without(take scan: Frozen<Grid>, centers: Set<Point>) -> Frozen<Grid> {
  claim is_cleared(result.value, (old scan).value, centers)

  if centers.is_empty() { return scan }

  var rates = copy scan.rates
  for blob in blobs_in(scan.value) {
    still = blob.cells.filter(cell => centers.has(cell.center(scan.value)))
    for cell in still {
      prove is_wet_cell(scan.value, cell.column, cell.row)

      rates[cell.index(scan.value)] = if still.size == blob.cells.size { 0 } else { none }
    }
  }

  Frozen.of(Grid { ..scan.value, rates })
}

// Returns a grid that's dry everywhere but at the echoes, or none if there aren't any.
pub fn Echoes.alone_in(self, scan: Grid) -> Grid? {
  if @centers.is_empty() { return none }

  rates: List<Rate?> = List.filled_by(scan.rates.size, index => {
    is_echo = @centers.has(Cell.at(scan, index).center(scan))
    if is_echo { scan.rates[index] } else { 0 }
  })

  Grid { ..scan, rates }
}

// Returns how many cells each of the grid's blobs has.
pub fn blob_sizes(scan: Grid) -> List<Int> { blobs_in(scan).map(blob => blob.cells.size) }

// All the wet cells of `scan` that touch each other, by their sides or their corners. `is_in_view`
// says that more of its outline is next to dry ground than to unseen ground.
type Blob { scan: read Grid, cells: List<Cell>, is_in_view: Bool }

fn blobs_in(scan: Grid) -> List<Blob> {
  claim every blob in result { are_wet(blob.cells, scan) }

  var blobs = List<Blob>(), is_unclaimed = scan.rates.map(rate => Weather.of(rate).is_wet)
  for first in 0..is_unclaimed.size {
    invariant marks_only_rain(is_unclaimed, scan)

    if not replace(edit is_unclaimed[first], false) { continue }

    var cells: List<Cell> = [Cell.at(scan, first)], done = 0, dry = 0, unseen = 0
    while done < cells.size {
      invariant are_wet(cells, scan) and marks_only_rain(is_unclaimed, scan)

      for step in steps {
        near = cells[done].moved(step)
        match near.weather(scan) {
          :dry => dry += 1
          :unknown => unseen += 1
          else => if replace(edit is_unclaimed[near.index(scan)], false) { cells.push(near) }
        }
      }

      done += 1
    }

    blobs.push(Blob { scan, cells, is_in_view: dry > unseen })
  }

  blobs
}

spec fn are_wet(cells: [Cell], scan: Grid) -> Bool {
  every cell in cells { is_wet_cell(scan, cell.column, cell.row) }
}

spec fn marks_only_rain(marks: [Bool], scan: Grid) -> Bool {
  marks.size == scan.rates.size and every index, is_marked in marks {
    if is_marked { scan.rates[index] is some(tenths) and tenths >= 2 }
  }
}

fn Blob.is_still(self, scans: [Frozen<Grid>], min_span: Duration) -> Bool {
  claim if result {
    every cell in @cells { wet_for(scans, cell.center(@scan), min_span) }
  }

  // Rain that fills the radar's view keeps its outline however it moves.
  if not @is_in_view { return false }

  // A shower that comes to the same place as an earlier one leaves it dry in between.
  wet = scans.filter(other => @cells.all(cell => @weather_in(other.value, cell).is_wet))
  prove every cell in @cells {
    if wet.size * 2 > scans.size and wet[wet.size - 1].time - wet[0].time >= min_span {
      wet_for(scans, cell.center(@scan), min_span)
    }
  } by {
    spec point = cell.center(@scan)
    prove every other in wet { is_wet_at(other.value, point) }
    prove wet.count(other => is_wet_at(other.value, point)) == wet.size
  }

  wet.size * 2 > scans.size and span_of(wet) >= min_span and @repeats_in(wet)
}

// One echo that goes off as another comes on looks like a shower that has moved. It takes a while
// for either to come on again.
fn Blob.may_blink(self, scans: [Frozen<Grid>]) -> Bool {
  @cells.size <= small_blob and (span_of(scans) < standing_time or @repeats_in(scans))
}

fn Blob.repeats_in(self, scans: [Frozen<Grid>]) -> Bool {
  scans.any(other => other.time != @scan.time and @has_outline_in(other.value))
}

fn Blob.add_to(self, edit centers: Set<Point>) {
  claim every center in centers {
    (old centers).has(center) or any cell in @cells { cell.center(@scan) == center }
  }

  for cell in @cells { centers.add(cell.center(@scan)) }
}

fn Blob.is_among(self, centers: Set<Point>) -> Bool {
  @cells.all(cell => centers.has(cell.center(@scan)))
}

// Whether all of the blob is within a cell of ground that stays wet. If so, a flicker at its edge
// would explain any motion that it seems to have.
fn Blob.wavers(self, scans: [Frozen<Grid>]) -> Bool {
  @is_in_view and @cells.all(cell => {
    @stays_wet(scans, cell) or steps.any(step => @stays_wet(scans, cell.moved(step)))
  })
}

// Whether one of this grid's cells is wet, and no grid has its ground dry.
fn Blob.stays_wet(self, scans: [Frozen<Grid>], cell: Cell) -> Bool {
  cell.weather(@scan).is_wet and scans.all(other => @weather_in(other.value, cell) != :dry)
}

fn span_of(scans: [Frozen<Grid>]) -> Duration { scans[scans.size - 1].time - scans[0].time }

fn Blob.has_outline_in(self, other: Grid) -> Bool {
  @cells.all(cell => steps.all(step => {
    near = cell.moved(step)
    @weather_in(other, near).is_wet == near.weather(@scan).is_wet
  }))
}

// Returns what another grid has on the ground of one of this grid's cells.
fn Blob.weather_in(self, other: Grid, cell: Cell) -> Weather {
  claim result.is_wet == is_wet_at(other, cell.center(@scan))

  center = cell.center(@scan)
  same = Cell { column: other.column_of(center.east), row: other.row_of(center.north) }
  same.weather(other)
}

fn Cell.at(scan: Grid, index: Int) -> Cell {
  Cell { column: index % scan.columns, row: index / scan.columns }
}

fn Cell.index(self, scan: Grid) -> Int { @row * scan.columns + @column }

fn Cell.weather(self, scan: Grid) -> Weather { Weather.of(scan.rate(@column, @row)) }

fn Cell.center(self, scan: Grid) -> Point {
  claim (result.east - scan.corner.east).floor_div(scan.cell_size) == @column
  claim (result.north - scan.corner.north).floor_div(scan.cell_size) == @row

  size = scan.cell_size
  scan.corner.moved(@column * size + size / 2, @row * size + size / 2)
}

fn Cell.moved(self, step: (Int, Int)) -> Cell {
  Cell { column: @column + step.0, row: @row + step.1 }
}
