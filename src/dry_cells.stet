// Says in constant time whether a large area is all dry, which the map asks for every character.
import ./geometry { Area }
import ./grid { Grid, Weather, is_dry_cell, is_seen_dry }

// A summed-area table. It has an entry for each corner of each cell, which counts the cells to its
// southwest that are wet or unseen. Only proofs keep the grid that it's `made_from`.
pub type DryCells { pub readonly made_from: ProofOnly<Grid>, stride: Size, counts: List<Int> }
  claim @stride == @made_from.columns + 1 and has_rows(@counts, @made_from, @made_from.rows + 1)

pub fn DryCells.of(scan: Grid) -> DryCells {
  claim result.made_from == scan

  stride = scan.columns + 1
  var counts = List.filled(stride, 0)
  for row in 0..scan.rows {
    invariant has_rows(counts, scan, row + 1)

    var in_row = 0
    spec before = counts
    counts.push(0)
    for column in 0..scan.columns {
      invariant in_row == count_in_row(scan, row, column)
      invariant counts.size == before.size + column + 1 and counts[..before.size] == before
      invariant every done in 0..=column {
        counts[before.size + done] == count_below(scan, row + 1, done)
      }

      if Weather.of(scan.rate(column, row)) != :dry { in_row += 1 }
      counts.push(counts[row * stride + column + 1] + in_row)
    }
  }

  DryCells { made_from: proof_only(scan), stride, counts }
}

// `scan` has to have the same cells as the grid that this was made from, but its rates aren't read.
pub fn DryCells.fill(self, scan: Grid, area: Area) -> Bool {
  proved require grid.has_same_layout(scan, @made_from)
  claim result == is_seen_dry(@made_from, area)

  cells = scan.cells_under(area)
  if not scan.has_cells(cells) { return false }
  (west, east) = (cells.west, cells.east + 1)
  (south, north) = (cells.south * @stride, (cells.north + 1) * @stride)
  proof box_is_dry(@made_from, west, east, cells.south, cells.north + 1)
  @counts[north + east] - @counts[north + west] == @counts[south + east] - @counts[south + west]
}

// The cells that are wet or unseen, among the first `columns` of a row.
spec fn count_in_row(scan: Grid, row: Int, columns: Int) -> Int {
  if columns <= 0 or columns > scan.columns or not 0 <= row < scan.rows { return 0 }
  count_in_row(scan, row, columns - 1) + if is_dry_cell(scan, columns - 1, row) { 0 } else { 1 }
}

// The same, among the first `columns` of the first `rows`.
spec fn count_below(scan: Grid, rows: Int, columns: Int) -> Int {
  claim if columns == 0 { result == 0 }

  if rows <= 0 {
    0
  } else {
    count_below(scan, rows - 1, columns) + count_in_row(scan, rows - 1, columns)
  }
}

// Whether `counts` is exactly the first `rows` of the grid's table.
spec fn has_rows(counts: [Int], scan: Grid, rows: Int) -> Bool {
  stride = scan.columns + 1
  counts.size == rows * stride and every row in 0..rows {
    every column in 0..stride {
      counts[row * stride + column] == count_below(scan, row, column)
    }
  }
}

proof fn box_is_dry(scan: Grid, west: Int, east: Int, south: Int, north: Int) {
  require 0 <= west <= east <= scan.columns, 0 <= south <= north <= scan.rows

  spec count = count_below(scan, north, east)
    - count_below(scan, north, west)
    - count_below(scan, south, east)
    + count_below(scan, south, west)
  claim count >= 0
  claim (count == 0) == every row in south..north {
    every column in west..east { is_dry_cell(scan, column, row) }
  }

  if south < north { box_is_dry(scan, west, east, south, north - 1) }
}
