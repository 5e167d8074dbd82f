// Grids as they're compared to find motion: on the same pixels, whatever ground each one covers.
import vectors { Vec2 }
import ./geometry { Area, Block, Point }
import ./grid { Grid }

// Finer grids are averaged into pixels of about this many meters, which keeps searches short.
const min_pixel_size = 1000

// Under 0.2 mm/h is dry.
const faintest_rain = brightness_of(2.0)

// A column and a row of a raster, counted east and north from its corner.
pub type Pixel = Point

// `corner` is the southwest corner.
pub data Raster { corner: Point, pixel_size: Int, columns: Int, rows: Int }
  where pixel_size > 0 and columns > 0 and rows > 0

// Covers the part of the region that's inside the grid, with pixels that line up with its cells.
// Returns none if that's less than a pixel.
pub fn Raster.over(scan: Grid, region: Area) -> Raster? {
  cells = try scan.clip(scan.cells_under(region))
  cells_per_pixel = min_pixel_size.ceil_div(scan.cell_size)
  columns = (cells.width() + 1) / cells_per_pixel
  rows = (cells.height() + 1) / cells_per_pixel
  if columns <= 0 or rows <= 0 { return none }

  Raster {
    corner: scan.corner.moved(cells.west * scan.cell_size, cells.south * scan.cell_size),
    pixel_size: cells_per_pixel * scan.cell_size,
    columns,
    rows,
  }
}

pub fn Raster.corner_of(self, pixel: Pixel) -> Point {
  @corner.moved(pixel.east * @pixel_size, pixel.north * @pixel_size)
}

pub fn Raster.center_of(self, pixel: Pixel) -> Point {
  @corner_of(pixel).moved(@pixel_size / 2, @pixel_size / 2)
}

// The pixel may be outside the raster.
pub fn Raster.pixel_at(self, point: Point) -> Pixel {
  Pixel {
    east: (point.east - @corner.east).floor_div(@pixel_size),
    north: (point.north - @corner.north).floor_div(@pixel_size),
  }
}

pub fn Raster.nearest_inside(self, pixel: Pixel) -> Pixel {
  Pixel { east: pixel.east.clamp(0, @columns - 1), north: pixel.north.clamp(0, @rows - 1) }
}

pub fn Raster.whole(self) -> Block {
  Block { west: 0, south: 0, east: @columns - 1, north: @rows - 1 }
}

// Lists a block's pixels from west to east, and then from south to north.
pub fn pixels_of(block: Block) -> List<Pixel> {
  columns = block.width() + 1
  List.filled_by(columns * (block.height() + 1), index => {
    Pixel { east: block.west + index % columns, north: block.south + index / columns }
  })
}

// Returns the shifts, of at most `reach` pixels each way, that make `moved` overlap `target`.
pub fn shifts_onto(moved: Block, target: Block, reach: Int) -> Block? {
  (west, east) = (max(target.west - moved.east, -reach), min(target.east - moved.west, reach))
  (south, north) = (max(target.south - moved.north, -reach), min(target.north - moved.south, reach))
  if west <= east and south <= north { Block { west, south, east, north } } else { none }
}

// A value for each pixel of a block.
pub type Sheet<T> { pub readonly block: Block, values: List<T?> }

pub fn Sheet.of<T: Plain>(block: Block, value: fn(Pixel) -> T?) -> Sheet<T> {
  var values = List<T?>()
  for north in block.south..=block.north {
    for east in block.west..=block.east { values.push(value(Pixel { east, north })) }
  }

  Sheet { block, values }
}

fn Sheet.index_of<T: Plain>(self, pixel: Pixel) -> Int {
  (pixel.north - @block.south) * (@block.width() + 1) + pixel.east - @block.west
}

// There's no value outside the block.
pub fn Sheet.at<T: Plain>(self, pixel: Pixel) -> T? {
  if @block.has(pixel) { @values[@index_of(pixel)] } else { none }
}

pub fn Sheet.set<T: Plain>(edit self, pixel: Pixel, value: T?) {
  require @block.has(pixel)

  @values[@index_of(pixel)] = value
}

// `brightness` has none where the radar couldn't see. There's no rain outside the block `rain`, so
// searches can keep to that.
pub data Picture { time: Moment, raster: Raster, brightness: Sheet<F64>, rain: Block? }

pub fn Picture.of(scan: Grid, raster: Raster) -> Picture {
  brightness = Sheet.of(raster.whole(), pixel => {
    far_corner = raster.corner_of(pixel.moved(1, 1)).moved(-1, -1)
    brightness_of(try mean_rate(scan, raster.corner_of(pixel).area().joined(far_corner.area())))
  })

  Picture { time: scan.time, raster, brightness, rain: raster.whole() }
}

// The scale is logarithmic, so that a storm's outline counts as well as its core.
fn brightness_of(tenths: F64) -> F64 { (1.0 + tenths / 5.0).ln() }

pub fn tenths_of(brightness: F64) -> F64 { 5.0 * (brightness.exp() - 1.0) }

fn mean_rate(scan: Grid, area: Area) -> F64? {
  cells = scan.cells_under(area)
  var total = 0, count = 0
  for row in cells.south..=cells.north {
    for column in cells.west..=cells.east {
      total += try scan.rate(column, row)
      count += 1
    }
  }

  F64(total) / F64(count)
}

// Returns the brightness of a pixel that's wet.
pub fn Picture.rain_at(self, pixel: Pixel) -> F64? {
  brightness = try @brightness.at(pixel)
  if brightness >= faintest_rain { brightness } else { none }
}

pub fn Picture.wet_pixels(self) -> List<Pixel> {
  pixels_of(@rain else return []).filter(pixel => @rain_at(pixel) is not none)
}

pub fn Picture.is_dry_at(self, pixel: Pixel) -> Bool {
  @brightness.at(pixel) is some(brightness) and brightness < faintest_rain
}

// Returns the part that's within `margin` pixels of `rain`, with some of it made dry.
pub fn Picture.part(self, rain: Block?, margin: Size, is_dried: fn(Pixel) -> Bool) -> Picture {
  block = rain?.grown(margin) else Pixel { east: 0, north: 0 }.area()
  brightness = Sheet.of(block, pixel => {
    seen = try @brightness.at(pixel)
    if seen > 0.0 and is_dried(pixel) { 0.0 } else { seen }
  })

  Picture { time: @time, raster: @raster, brightness, rain }
}

// The same as `brightness.at`, written out because searches spend most of their time here.
pub fn Picture.pixel(self, column: Int, row: Int) -> F64? {
  Block { west, south, east, north } = @brightness.block
  if column < west or column > east or row < south or row > north { return none }
  @brightness.values[(row - south) * (east - west + 1) + column - west]
}

// Returns the value between pixels. `pixel` gets a column and a row.
pub fn blend(at: Vec2<F64>, pixel: fn(Int, Int) -> F64?) -> F64? {
  (column, row) = (try at.x.floor().to_int(), try at.y.floor().to_int())
  (right, up) = (at.x - F64(column), at.y - F64(row))
  below = (try pixel(column, row)) * (1.0 - right) + (try pixel(column + 1, row)) * right
  above = (try pixel(column, row + 1)) * (1.0 - right) + (try pixel(column + 1, row + 1)) * right
  below * (1.0 - up) + above * up
}

// Returns the brightness between pixels.
pub fn Picture.blend(self, at: Vec2<F64>) -> F64? {
  blend(at, (column, row) => @pixel(column, row))
}
