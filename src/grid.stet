// One radar scan, and what it says about a piece of ground.
import ./geometry { Area, Block, Point }

// Rainfall, in tenths of a millimeter an hour.
pub type Rate = u16

pub const max_cell_size = 100_000

pub type CellSize = Int where 1 <= it <= max_cell_size

// The cases run from best to worst. `unknown` is worse than `dry`, so that it can't be hidden by
// dry ground beside it.
pub table Weather | is_wet: Bool {
  dry             | false
  unknown         | false
  light           | true
  moderate        | true
  heavy           | true
}

pub fn Weather.of(rate: Rate?) -> Weather {
  claim (result == :unknown) == (rate is none)
  claim (result == :dry) == (rate is some(tenths) and tenths < 2)

  match rate else return :unknown {
    0..=1 => :dry
    2..=24 => :light
    25..=75 => :moderate
    else => :heavy
  }
}

pub fn worse(a: Weather, b: Weather) -> Weather {
  if Int(a) >= Int(b) { a } else { b }
}

// `corner` is the southwest corner. `rates` runs from west to east and then from south to north,
// and has none where the radar can't see.
pub data Grid {
  time: Moment,
  corner: Point,
  cell_size: CellSize,
  columns: Size,
  rows: Size,
  rates: List<Rate?>,
} where columns > 0 and rows > 0 and rates.size == columns * rows

pub fn Grid.column_of(self, east: Int) -> Int {
  claim result * @cell_size <= east - @corner.east < (result + 1) * @cell_size

  (east - @corner.east).floor_div(@cell_size)
}

pub fn Grid.row_of(self, north: Int) -> Int {
  claim result * @cell_size <= north - @corner.north < (result + 1) * @cell_size

  (north - @corner.north).floor_div(@cell_size)
}

// Returns the cells that the area touches, some of which may be outside the grid.
pub fn Grid.cells_under(self, area: Area) -> Block {
  claim result.west == @column_of(area.west) and result.east == @column_of(area.east)
  claim result.south == @row_of(area.south) and result.north == @row_of(area.north)

  Block {
    west: @column_of(area.west),
    south: @row_of(area.south),
    east: @column_of(area.east),
    north: @row_of(area.north),
  }
}

pub fn Grid.has_cells(self, cells: Block) -> Bool {
  cells.west >= 0 and cells.east < @columns and cells.south >= 0 and cells.north < @rows
}

// Returns those of the cells that are inside the grid, if any are.
pub fn Grid.clip(self, cells: Block) -> Block? {
  cells.clipped_to(Block { west: 0, south: 0, east: @columns - 1, north: @rows - 1 })
}

// Beyond its edges, a grid has no coverage.
pub fn Grid.rate(self, column: Int, row: Int) -> Rate? {
  claim if result is not none { 0 <= column < @columns and 0 <= row < @rows }

  if 0 <= column < @columns and 0 <= row < @rows { @rates[row * @columns + column] } else { none }
}

// Whether the grids divide the same ground into the same cells, whatever their rates are.
pub spec fn has_same_layout(a: Grid, b: Grid) -> Bool {
  a.corner == b.corner
    and a.cell_size == b.cell_size
    and a.columns == b.columns
    and a.rows == b.rows
}

// Whether the radar measured this cell, and found under 0.2 mm/h.
pub spec fn is_dry_cell(grid: Grid, column: Int, row: Int) -> Bool {
  grid.rate(column, row) is some(tenths) and tenths < 2
}

pub spec fn is_wet_cell(grid: Grid, column: Int, row: Int) -> Bool {
  grid.rate(column, row) is some(tenths) and tenths >= 2
}

// Whether every cell that the area touches was measured, wet or dry.
pub spec fn is_seen(grid: Grid, area: Area) -> Bool {
  every row in grid.row_of(area.south)..=grid.row_of(area.north) {
    every column in grid.column_of(area.west)..=grid.column_of(area.east) {
      grid.rate(column, row) is not none
    }
  }
}

// Whether every cell that the area touches was measured, and was dry.
pub spec fn is_seen_dry(grid: Grid, area: Area) -> Bool {
  every row in grid.row_of(area.south)..=grid.row_of(area.north) {
    every column in grid.column_of(area.west)..=grid.column_of(area.east) {
      is_dry_cell(grid, column, row)
    }
  }
}

// Whether any cell that the area touches has rain.
pub spec fn is_seen_wet(grid: Grid, area: Area) -> Bool {
  any row in grid.row_of(area.south)..=grid.row_of(area.north) {
    any column in grid.column_of(area.west)..=grid.column_of(area.east) {
      is_wet_cell(grid, column, row)
    }
  }
}

// Returns the worst weather anywhere in the area.
pub fn Grid.weather_in(self, area: Area) -> Weather {
  claim if result == :dry { is_seen_dry(self, area) }
  claim if is_seen_dry(self, area) and @has_cells(@cells_under(area)) { result == :dry }
  claim result.is_wet == is_seen_wet(self, area)
  claim @cells_under(area) returns _

  cells = @cells_under(area)
  Block { west, south, east, north } = @clip(cells) else return :unknown
  var worst: Weather = if @has_cells(cells) { :dry } else { :unknown }
  for row in south..=north {
    invariant (worst == :dry)
      == (@has_cells(cells) and every done in south..row {
        every column in west..=east { is_dry_cell(self, column, done) }
      })

    invariant worst.is_wet == any done in south..row {
      any column in west..=east { is_wet_cell(self, column, done) }
    }

    worst = worse(worst, @weather_in_row(row, west, east))
  }

  worst
}

fn Grid.weather_in_row(self, row: Int, west: Int, east: Int) -> Weather {
  claim (result == :dry) == every column in west..=east { is_dry_cell(self, column, row) }
  claim result.is_wet == any column in west..=east { is_wet_cell(self, column, row) }

  var worst = Weather.dry
  for column in west..=east { worst = worse(worst, Weather.of(@rate(column, row))) }

  worst
}

// Whether the radar measured every cell that the area touches, wet or dry.
pub fn Grid.covers(self, area: Area) -> Bool {
  claim result == is_seen(self, area)

  cells = @cells_under(area)
  every row in cells.south..=cells.north {
    every column in cells.west..=cells.east { @rate(column, row) is not none }
  }
}
