// Grids that several modules' tests share.
import ./geometry { Area, Point }
import ./grid { Grid, Rate, Weather }
import ./pictures { Picture, Raster }

pub const noon = Moment.from_seconds(1_799_496_000)  // 2027-01-09T12:00:00Z

pub fn at(east: Int, north: Int) -> Point { Point { east, north } }

pub fn between(a: Point, b: Point) -> Area { a.area().joined(b.area()) }

// Returns a square grid of 1 km cells whose southwest corner is at (0, 0). `rate` gets each cell's
// column and row.
pub fn grid_of(time: Moment, side: Size, rate: fn(Int, Int) -> Rate?) -> Grid {
  rates = List.filled_by(side * side, index => rate(index % side, index / side))
  Grid { time, corner: at(0, 0), cell_size: 1000, columns: side, rows: side, rates }
}

// All the ground that the tests' grids cover.
pub const everywhere = Area { west: 0, south: 0, east: 100_000, north: 100_000 }

// Returns a picture of each grid, on the part of the region that the last one covers.
pub fn pictures_of(scans: [Frozen<Grid>], region: Area = everywhere) -> List<Picture> {
  raster = Raster.over((scans.last() else return []).value, region) else return []
  scans.map(scan => Picture.of(scan.value, raster))
}

// A round shower that's heaviest in its middle. It's at `start` at noon, and its speeds are in
// meters a minute. By then it has lasted for `age`. With a `length`, it's a band, whose middle is a
// line that runs so many meters east and north from `start`.
pub data Shower {
  start: Point,
  east: Int,
  north: Int,
  radius: Int = 5000,
  peak: Rate = 150,
  age: Duration = 24h,
  length: (Int, Int) = (0, 0),
}

// It's 10 km wide. On small scans, its edge reaches (40_750, 30_500) at 12:21.
pub const eastbound = Shower { start: at(25_000, 30_500), east: 500, north: 0 }

// It's crossing the example town's road to market, and is 8 minutes from the waiting post.
pub const near_shower = Shower {
  start: at(42_500, 50_500),
  east: 500,
  north: 0,
  radius: 3000,
  peak: 200,
}

// It crosses the road to market from 20 to 35 minutes after noon.
pub const northbound = Shower { ..near_shower, start: at(47_500, 37_500), east: 0, north: 500 }

// It passes south of the example town's roads.
pub const southern_shower = Shower { ..near_shower, start: at(36_500, 40_500) }

pub fn Shower.center(self, time: Moment) -> Point {
  seconds = (time - noon).seconds()
  @start.moved(@east * seconds / 60, @north * seconds / 60)
}

// Returns the meters from a point to the shower's middle.
pub fn Shower.distance_to(self, point: Point, time: Moment) -> Int {
  (first, (east, north)) = (@center(time), @length)
  square = east * east + north * north
  if square == 0 { return first.distance_to(point) }
  along = ((point.east - first.east) * east + (point.north - first.north) * north).clamp(0, square)
  first.moved(east * along / square, north * along / square).distance_to(point)
}

pub fn Shower.rate(self, point: Point, time: Moment) -> Rate {
  if time < noon - @age { return 0 }
  Rate(max(@radius - @distance_to(point, time), 0) * Int(@peak) / @radius)
}

// Takes away the radar's coverage of an area.
pub fn blinded_scan(take scan: Grid, area: Area) -> Grid {
  cells = scan.cells_under(area)
  for row in cells.south..=cells.north {
    for column in cells.west..=cells.east { scan.rates[row * scan.columns + column] = none }
  }

  scan
}

// Gives every grid the same blind spot.
pub fn blinded(scans: [Frozen<Grid>], area: Area) -> List<Frozen<Grid>> {
  scans.map(scan => Frozen.of(blinded_scan(scan.value, area)))
}

// Draws the showers on a square grid of 1 km cells.
fn draw(showers: [Shower], time: Moment, corner: Point, side: Size) -> Grid {
  plain = grid_of(time, side, (column, row) => {
    center = corner.moved(column * 1000 + 500, row * 1000 + 500)
    showers.map(shower => shower.rate(center, time)).max() else 0
  })

  Grid { ..plain, corner }
}

// A small scan is 64 km a side, from (0, 0). It's quick to work with.
pub fn small_scan(showers: [Shower], time: Moment) -> Grid { draw(showers, time, at(0, 0), 64) }

// Returns a small scan from each of these numbers of minutes before noon.
pub fn small_scans(showers: [Shower], minutes_ago: [Int] = [15, 10, 5, 0]) -> List<Frozen<Grid>> {
  minutes_ago.map(minutes => Frozen.of(small_scan(showers, noon - 1m * minutes)))
}

// A mast or a hilltop. It fills a square of cells, whose southwestern one holds `at`. It has each
// of `rates` in turn, from the oldest grid on.
pub data Echo { at: Point, rates: List<Rate> = [100], side: Int = 1 }

// Returns three masts around the example town.
pub fn masts(rates: List<Rate> = [100]) -> List<Echo> {
  [at(40_500, 57_500), at(56_500, 56_500), at(46_500, 42_500)].map(spot => Echo { at: spot, rates })
}

// Returns a wide scan from each of these numbers of minutes before noon. It's 120 km a side, and
// reaches about 60 km from the example town.
pub fn wide_scans(
  showers: [Shower],
  echoes: [Echo] = [],
  minutes_ago: [Int] = [30, 25, 20, 15, 10, 5, 0],
  corner: Point = Point { east: -10_000, north: -10_000 },
) -> List<Frozen<Grid>> {
  List.filled_by(minutes_ago.size, turn => {
    var scan = draw(showers, noon - 1m * minutes_ago[turn], corner, 120)
    for echo in echoes {
      for index in 0..echo.side * echo.side {
        column = scan.column_of(echo.at.east) + index % echo.side
        row = scan.row_of(echo.at.north) + index / echo.side
        rain = scan.rate(column, row) else panic("the echo is outside the grid")
        scan.rates[row * scan.columns + column] = max(rain, echo.rates[turn % echo.rates.size])
      }
    }

    Frozen.of(scan)
  })
}

// Keeps the grids that a radar would have made if it scanned once in this many minutes.
pub fn paced(scans: [Frozen<Grid>], minutes: Int) -> List<Frozen<Grid>> {
  scans.filter(scan => (noon - scan.time) / 1m % minutes == 0)
}

// Returns the text of a grid's file.
pub fn file_of(scan: Grid) -> Text {
  var text = "ncols {scan.columns}\nnrows {scan.rows}\ncellsize {scan.cell_size}\n"
  text.add("xllcorner {scan.corner.east}\nyllcorner {scan.corner.north}\n")
  for row in reverse 0..scan.rows {
    for column in 0..scan.columns {
      text.add(if scan.rate(column, row) is some(tenths) { "{F64(tenths) / 10.0} " } else { "-1 " })
    }

    text.add("\n")
  }

  text
}

// Reads weather from marks: . is dry, l is light, m is moderate, H is heavy and ? is unknown.
pub fn weather_of(marks: Str) -> List<Weather> {
  marks.bytes.map(mark => Weather.all[".?lmH".find(mark) else panic("that isn't a mark")])
}
