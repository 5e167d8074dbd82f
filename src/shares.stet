// Says which storm's course each part of the newest grid's rain takes.
import ./bodies { Survey }
import ./following { Followed }
import ./geometry { Block, Point }
import ./grid { Grid }
import ./pictures { Picture, Pixel, Raster, Sheet }

// The course, out of `count`, that rain takes from each pixel, in the order of
// `pictures.pixels_of`.
pub type Shares { pub readonly count: Size, raster: Raster, by_pixel: List<Size> }
  where by_pixel.size == raster.columns * raster.rows, by_pixel.all(course => course < count)

// A course is a position in `storms`.
pub fn Shares.of(storms: [Followed], present: Picture) -> Shares {
  raster = present.raster
  by_pixel = if storms.size > 1 {
    share_out(storms, Survey.of(present))
  } else {
    List.filled(raster.columns * raster.rows, Size(0))
  }

  Shares { count: storms.size, raster, by_pixel }
}

// Gives each pixel the course of the nearest storm, and keeps each body of other rain in one piece.
fn share_out(storms: [Followed], present: Survey) -> List<Size> {
  whole = present.picture.raster.whole()
  nearest = nearest_storms(storms, whole)
  var courses = Sheet.of(whole, pixel => nearest.at(pixel)?.course)
  for body in present.bodies {
    closest = body.pixels.filter_map(pixel => nearest.at(pixel)).min_by(one => one.square)
      else panic("a body has a pixel")
    if closest.square == 0 { continue }
    for pixel in body.pixels { courses.set(pixel, closest.course) }
  }

  pictures.pixels_of(whole).map(pixel => courses.at(pixel) else panic("a storm has a pixel"))
}

// A storm's pixel, and the square of the distance to it.
type Nearest { course: Size, pixel: Pixel, square: Int }

// Spreads out from all of the storms at once. A tie goes to the first to get there.
fn nearest_storms(storms: [Followed], whole: Block) -> Sheet<Nearest> {
  var nearest = Sheet.of<Nearest>(whole, _ => none), waiting = Deque<(Pixel, Nearest)>()
  for course, storm in storms {
    for pixel in storm.pixels {
      waiting.push_back((pixel, Nearest { course, pixel, square: 0 }))
    }
  }

  while waiting.pop_front() is some((pixel, offer)) {
    if nearest.at(pixel) is some(known) and known.square <= offer.square { continue }
    nearest.set(pixel, offer)
    for next in [pixel.moved(-1, 0), pixel.moved(1, 0), pixel.moved(0, -1), pixel.moved(0, 1)] {
      (east, north) = (next.east - offer.pixel.east, next.north - offer.pixel.north)
      if whole.has(next) {
        waiting.push_back((next, Nearest { ..offer, square: east * east + north * north }))
      }
    }
  }

  nearest
}

// Returns the course that rain at this point takes. Beyond the raster, it's the one at the edge.
pub fn Shares.course_at(self, point: Point) -> Size {
  claim result < @count

  pixel = @raster.nearest_inside(@raster.pixel_at(point))
  @by_pixel[pixel.north * @raster.columns + pixel.east]
}

pub fn Shares.course_of(self, scan: Grid, column: Int, row: Int) -> Size {
  @course_at(scan.corner.moved(column * scan.cell_size, row * scan.cell_size))
}
