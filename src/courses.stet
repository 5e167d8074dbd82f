// Each separate storm's motion, and which of them carries each part of the newest grid's rain.
part proofs/courses

import ./bodies { Survey }
import ./dry_cells { DryCells }
import ./echoes { Echoes }
import ./footage { Footage }
import ./geometry { Area, Point }
import ./grid { Cells, Grid, Rate, Weather, is_seen, is_wet_cell }
import ./motion { Motion }
import ./patches { Velocity }
import ./pictures { Pixel, Raster, Sheet }
import ./tracks { Track }

// A course is a position in `motions`. The last three fields are for speed: `winds` holds those of
// every motion, `extents` has a rectangle around each course's rain, and `coverage` counts all of
// `scan` as dry but what's unseen.
pub type Courses {
  pub readonly scan: Frozen<Grid>,
  pub readonly motions: List<Motion>,
  shares: Shares,
  winds: Area,
  extents: List<Cells?>,
  coverage: DryCells,
}
  claim @motions.size == @shares.count and @extents.size == @shares.count
  claim every row in 0..@scan.rows {
    is_in_extents(@extents, @shares, @scan.value, row, @scan.columns)
  }
  claim every one in @motions { @winds.holds(one.winds) }
  claim is_coverage(@coverage.made_from, @scan.value)

// The course, out of `count`, that rain takes from each pixel, in the order of
// `pictures.pixels_of`.
type Shares { count: Size, raster: Raster, by_pixel: List<Size> }
  where by_pixel.size == raster.columns * raster.rows, by_pixel.all(course => course < count)

// A storm whose motion was measured, and the pixels where it is now, or should be if it isn't
// seen in the newest picture.
type Followed { motion: Motion, pixels: List<Pixel>, is_seen: Bool }

// Returns none if no rain could be followed in the region. The grids run from oldest to newest.
pub fn Courses.find(scans: [Frozen<Grid>], still: Echoes, region: Area) -> Courses? {
  claim if result is some(found) { found.scan == scans[scans.size - 1] }

  recent = try Footage.of(scans, still, region)
  raster = recent.present.raster

  // Those that are seen come first, so that no other storm takes their pixels.
  storms = storms_in(recent).sorted_by(storm => not storm.is_seen)
  var motions = storms.map(storm => storm.motion)

  // A storm that went out of sight long ago doesn't lift the careful rule. So with none in view,
  // the latest pictures have to show some motion, if only that of rain that has died since.
  if not storms.any(storm => storm.is_seen) {
    overall = try motion.estimate(recent.whole_shots())
    if motions.is_empty() { motions.push(overall) }
  }

  by_pixel = if motions.size > 1 {
    share_out(storms, Survey.of(recent.present))
  } else {
    List.filled(raster.columns * raster.rows, Size(0))
  }

  shares = Shares { count: motions.size, raster, by_pixel }
  Courses.new(scans[scans.size - 1], motions, shares)
}

fn Courses.new(
  take scan: Frozen<Grid>,
  take motions: List<Motion>,
  take shares: Shares,
) -> Courses {
  require motions.size == shares.count
  claim result.scan == old scan

  var winds = motions[0].winds
  for one in motions { winds = winds.joined(one.winds) }

  var extents = List.filled<Cells?>(shares.count, none)
  for row in 0..scan.rows {
    for column in 0..scan.columns {
      invariant is_in_extents(extents, shares, scan.value, row, column)

      if not Weather.of(scan.rate(column, row)).is_wet { continue }
      course = shares.course_of(scan.value, column, row)
      extents[course] = grid.with_cell(extents[course], column, row)
    }
  }

  rates: List<Rate?> = scan.rates.map(rate => if rate is none { none } else { 0 })
  coverage = DryCells.of(Grid { ..scan.value, rates })
  Courses { scan, motions, shares, winds, extents, coverage }
}

// Rain can be too faint to follow a body at a time, and still be followed all together.
fn storms_in(recent: Footage) -> List<Followed> {
  surveys = recent.surveys
  var storms = List<Followed>(), drizzle = Track { bodies: surveys.map(_ => []) }
  for track in tracks.follow(surveys) {
    if measure(track, recent) is some(storm) {
      storms.push(storm)
      continue
    }

    for index, numbers in track.bodies {
      drizzle.bodies[index].append(numbers.filter(number => is_faint(surveys[index], number)))
    }
  }

  if measure_drizzle(drizzle, recent) is some(storm) { storms.push(storm) }
  storms
}

// A speck may be far from the rest of the drizzle, and on another course. So this only keeps the
// pixels that the motion brings from rain in the picture before.
fn measure_drizzle(drizzle: Track, recent: Footage) -> Followed? {
  found = try measure(drizzle, recent)
  if not found.is_seen { return found }

  (before, present) = (recent.surveys[recent.surveys.size - 2].picture, recent.present)
  raster = present.raster
  pixels = found.pixels.filter(pixel => {
    from = found.motion.origin(raster.center_of(pixel).area(), present.time - before.time)
    around = raster.pixel_at(from.center()).area().grown(1)
    not pictures.pixels_of(around).all(near => before.is_dry_at(near))
  })

  if pixels.is_empty() { none } else { Followed { ..found, pixels } }
}

fn is_faint(survey: Survey, number: Int) -> Bool {
  patches.is_faint(survey.picture, survey.bodies[number].pixels)
}

// Measures a storm as if it were the only rain. Returns none if that fails, or if it has died.
fn measure(track: Track, recent: Footage) -> Followed? {
  measured = try motion.estimate(recent.shots_of(track))
  (surveys, present) = (recent.surveys, recent.present)
  seen = List.filled_by(surveys.size, index => {
    track.bodies[index].flat_map(number => surveys[index].bodies[number].pixels)
  })

  newest = seen[seen.size - 1]
  if newest.size > 0 {
    return Followed { motion: measured, pixels: newest, is_seen: true }
  }

  // It may be under an echo or out of the radar's sight, so the fullest view of it is moved on.
  fullest = seen.find_max_by(pixels => pixels.size) else panic("there's a picture")
  (raster, elapsed) = (present.raster, present.time - surveys[fullest].picture.time)
  pixels = seen[fullest].map(pixel => {
    (east, north) = motion.travel(measured.velocity_at(raster.center_of(pixel)), elapsed)
    raster.pixel_at(raster.center_of(pixel).moved(east, north))
  })

  if pixels.all(pixel => present.is_dry_at(pixel)) { return none }
  Followed {
    motion: measured,
    pixels: pixels.map(pixel => raster.nearest_inside(pixel)),
    is_seen: false,
  }
}

// Gives each pixel the course of the nearest storm, and keeps each body of other rain in one piece.
fn share_out(storms: [Followed], present: Survey) -> List<Size> {
  whole = present.picture.raster.whole()
  nearest = nearest_storms(storms, whole)
  var courses = Sheet.of(whole, pixel => nearest.at(pixel)?.course)
  for body in present.bodies {
    closest = body.pixels.filter_map(pixel => nearest.at(pixel)).min_by(one => one.square)
      else panic("a body has a pixel")
    if closest.square == 0 { continue }
    for pixel in body.pixels { courses.set(pixel, closest.course) }
  }

  pictures.pixels_of(whole).map(pixel => courses.at(pixel) else panic("a storm has a pixel"))
}

// A storm's pixel, and the square of the distance to it.
type Nearest { course: Size, pixel: Pixel, square: Int }

// Spreads out from all of the storms at once. A tie goes to the first to get there.
fn nearest_storms(storms: [Followed], whole: pictures.Block) -> Sheet<Nearest> {
  var nearest = Sheet.of<Nearest>(whole, _ => none), waiting = Deque<(Pixel, Nearest)>()
  for course, storm in storms {
    for pixel in storm.pixels {
      waiting.push_back((pixel, Nearest { course, pixel, square: 0 }))
    }
  }

  while waiting.pop_front() is some((pixel, offer)) {
    if nearest.at(pixel) is some(known) and known.square <= offer.square { continue }
    nearest.set(pixel, offer)
    for next in [pixel.moved(-1, 0), pixel.moved(1, 0), pixel.moved(0, -1), pixel.moved(0, 1)] {
      (east, north) = (next.east - offer.pixel.east, next.north - offer.pixel.north)
      if whole.has(next) {
        waiting.push_back((next, Nearest { ..offer, square: east * east + north * north }))
      }
    }
  }

  nearest
}

// Returns the course that rain at this point takes. Beyond the raster, it's the one at the edge.
fn Shares.course_at(self, point: Point) -> Size {
  claim result < @count

  pixel = @raster.nearest_inside(@raster.pixel_at(point))
  @by_pixel[pixel.north * @raster.columns + pixel.east]
}

fn Shares.course_of(self, scan: Grid, column: Int, row: Int) -> Size {
  @course_at(scan.corner.moved(column * scan.cell_size, row * scan.cell_size))
}

pub fn Courses.velocity_at(self, point: Point) -> Velocity {
  @motions[@shares.course_at(point)].velocity_at(point)
}

// Returns the worst weather that any course brings to the area, between two times after the grid.
pub fn Courses.weather(self, area: Area, start: Duration, end: Duration) -> Weather {
  // No storm's rain is lost, whatever the others do, and unseen ground is never dry.
  claim every course in 0..@motions.size {
    if @source(course, area, start, end) returns from {
      (result.is_wet or not @has_rain_on(course, from))
        and (result != :dry or is_seen(@scan.value, from))
    }
  }

  // Rain only comes on its own course.
  claim if result.is_wet {
    any course in 0..@motions.size {
      @source(course, area, start, end) returns _
        and @has_rain_on(course, @source(course, area, start, end))
    }
  }

  // The map asks this for every character, and few of the courses have anything to add. So they're
  // ruled out by one box around all of their sources, and then by a box around their own.
  widest = motion.rough_source(@winds, area, start, end)
  (cells, is_all_seen) = (@scan.cells_under(widest), @sees(widest))

  // This is why a course can be ruled out by `widest`.
  prove every course in 0..@motions.size {
    if @source(course, area, start, end) returns from { widest.holds(from) }
  }

  var worst = Weather.dry
  for course in 0..@motions.size {
    invariant every done in 0..course {
      if @source(done, area, start, end) returns from {
        (worst.is_wet or not @has_rain_on(done, from))
          and (worst != :dry or is_seen(@scan.value, from))
      }
    }

    is_in_doubt = worst == :dry and not is_all_seen
    if is_in_doubt or @may_have_rain(course, cells) {
      worst = grid.worse(worst, @brought_by(course, area, start, end, is_in_doubt))
    }
  }

  worst
}

// Whether no course brings unseen ground to the area. `weather` can't say, once one brings rain.
pub fn Courses.sees_sources(self, area: Area, start: Duration, end: Duration) -> Bool {
  claim if result { @has_seen_sources(area, start, end) }

  @sees(motion.rough_source(@winds, area, start, end)) or every course in 0..@motions.size {
    @sees(motion.rough_source(@motions[course].winds, area, start, end))
      or @sees(@source(course, area, start, end))
  }
}

// Returns the weather that one course brings. Unless `wants_unseen`, it may say dry for unknown.
fn Courses.brought_by(
  self,
  course: Int,
  area: Area,
  start: Duration,
  end: Duration,
  wants_unseen: Bool,
) -> Weather {
  claim if @source(course, area, start, end) returns from {
    result.is_wet == @has_rain_on(course, from)
      and (result != :dry or not wants_unseen or is_seen(@scan.value, from))
  }

  claim if result.is_wet { @source(course, area, start, end) returns _ }

  rough = motion.rough_source(@motions[course].winds, area, start, end)
  if @may_have_rain(course, @scan.cells_under(rough)) or (wants_unseen and not @sees(rough)) {
    @weather_on(course, @source(course, area, start, end))
  } else {
    :dry
  }
}

fn Courses.source(self, course: Int, area: Area, start: Duration, end: Duration) -> Area {
  claim result.holds(@motions[course].origin(area, start))
  claim result.holds(@motions[course].origin(area, end))

  @motions[course].source(area, start, end)
}

fn Courses.may_have_rain(self, course: Int, cells: Cells) -> Bool {
  claim every area: Area {
    every part: Area {
      if @scan.cells_under(area) returns under {
        result or under != cells or not area.holds(part) or not @has_rain_on(course, part)
      }
    }
  }

  @extents[course] is some(extent) and extent.overlap(cells)
}

fn Courses.sees(self, area: Area) -> Bool {
  claim every part: Area {
    if area.holds(part) and result { is_seen(@scan.value, part) }
  }

  @coverage.fill(@scan.value, area)
}

// Returns the worst weather in the area, leaving out rain that takes another course. Rain that the
// radar can't see could be on any course, so unseen ground counts for all of them.
fn Courses.weather_on(self, course: Int, area: Area) -> Weather {
  claim result.is_wet == @has_rain_on(course, area)
  claim if result == :dry { is_seen(@scan.value, area) }

  cells = @scan.cells_under(area)
  (west, east) = (max(cells.first_column, 0), min(cells.last_column + 1, @scan.columns))
  (south, north) = (max(cells.first_row, 0), min(cells.last_row + 1, @scan.rows))
  var worst: Weather = if @scan.has_cells(cells) { :dry } else { :unknown }
  for row in south..north {
    invariant worst.is_wet == any done in south..row {
      any column in west..east { @is_rain_on(course, column, done) }
    }

    invariant if worst == :dry {
      @scan.has_cells(cells) and every done in south..row {
        every column in west..east { @scan.rate(column, done) is not none }
      }
    }

    worst = grid.worse(worst, @weather_in_row(course, row, west, east))
  }

  worst
}

fn Courses.weather_in_row(self, course: Int, row: Int, first: Int, end: Int) -> Weather {
  claim result.is_wet == any column in first..end { @is_rain_on(course, column, row) }
  claim if result == :dry {
    every column in first..end { @scan.rate(column, row) is not none }
  }

  var worst = Weather.dry
  for column in first..end {
    weather = Weather.of(@scan.rate(column, row))
    if not weather.is_wet or @shares.course_of(@scan.value, column, row) == course {
      worst = grid.worse(worst, weather)
    }
  }

  worst
}
