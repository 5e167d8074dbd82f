// Says in constant time whether a large area is all dry, which the map asks for every character.
import ./geometry { Area }
import ./grid { Grid, Weather }

// A summed-area table. It has an entry for each corner of each cell, which counts the cells to its
// southwest that are wet or unseen.
pub type DryCells { stride: Size, counts: List<Int> }

pub fn DryCells.of(scan: Grid) -> DryCells {
  stride = scan.columns + 1
  var counts = List.filled(stride, 0)
  for row in 0..scan.rows {
    var in_row = 0
    counts.push(0)
    for column in 0..scan.columns {
      if Weather.of(scan.rate(column, row)) != :dry { in_row += 1 }
      counts.push(counts[row * stride + column + 1] + in_row)
    }
  }

  DryCells { stride, counts }
}

// `scan` has to have the same cells as the grid that this was made from, but its rates aren't read.
pub fn DryCells.fill(self, scan: Grid, area: Area) -> Bool {
  cells = scan.cells_under(area)
  if not scan.has_cells(cells) { return false }
  (west, east) = (cells.first_column, cells.last_column + 1)
  (south, north) = (cells.first_row * @stride, (cells.last_row + 1) * @stride)
  @counts[north + east] - @counts[north + west] == @counts[south + east] - @counts[south + west]
}
