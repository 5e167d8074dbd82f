// Grids that several modules' tests share.
import ./geometry { Area, Point }
import ./grid { Grid, Rate }

pub const noon = Moment.from_seconds(1_799_496_000)  // 2027-01-09T12:00:00Z

pub fn at(east: Int, north: Int) -> Point { Point { east, north } }

pub fn between(a: Point, b: Point) -> Area { a.area().joined(b.area()) }

// Returns a square grid of 1 km cells whose southwest corner is at (0, 0). `rate` gets each cell's
// column and row.
pub fn grid_of(time: Moment, side: Size, rate: fn(Int, Int) -> Rate?) -> Grid {
  rates = List.filled_by(side * side, index => rate(index % side, index / side))
  Grid { time, corner: at(0, 0), cell_size: 1000, columns: side, rows: side, rates }
}
