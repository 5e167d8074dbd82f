// Says what weather the storms bring, as each carries its share of the newest grid's rain.
part proofs/courses

import ./dry_cells { DryCells }
import ./echoes { Echoes }
import ./following
import ./footage { Footage }
import ./geometry { Area, Block, Point }
import ./grid { Grid, Rate, Weather, is_seen, is_wet_cell }
import ./motion { Motion }
import ./shares { Shares }
import ./speeds { Velocity }

// A course is a position in `motions`. The last three fields are for speed: `winds` holds those of
// every motion, `extents` has a rectangle around each course's rain, and `coverage` counts all of
// `scan` as dry but what's unseen.
pub type Courses {
  pub readonly scan: Frozen<Grid>,
  pub readonly motions: List<Motion>,
  shares: Shares,
  winds: Area,
  extents: List<Block?>,
  coverage: DryCells,
}
  claim @motions.size == @shares.count and @extents.size == @shares.count
  claim every row in 0..@scan.rows {
    is_in_extents(@extents, @shares, @scan.value, row, @scan.columns)
  }
  claim every one in @motions { @winds.holds(one.winds) }
  claim is_coverage(@coverage.made_from, @scan.value)

// Returns none if no rain could be followed in the region. The grids run from oldest to newest.
pub fn Courses.find(scans: [Frozen<Grid>], still: Echoes, region: Area) -> Courses? {
  claim if result is some(found) { found.scan == scans[scans.size - 1] }

  recent = try Footage.of(scans, still, region)
  storms = following.storms_in(recent)
  if storms.is_empty() { return none }

  motions = storms.map(storm => storm.motion)
  Courses.new(scans[scans.size - 1], motions, Shares.of(storms, recent.present))
}

fn Courses.new(
  take scan: Frozen<Grid>,
  take motions: List<Motion>,
  take shares: Shares,
) -> Courses {
  require motions.size == shares.count
  claim result.scan == old scan

  var winds = motions[0].winds
  for one in motions { winds = winds.joined(one.winds) }

  var extents = List.filled<Block?>(shares.count, none)
  for row in 0..scan.rows {
    for column in 0..scan.columns {
      invariant is_in_extents(extents, shares, scan.value, row, column)

      if not Weather.of(scan.rate(column, row)).is_wet { continue }
      course = shares.course_of(scan.value, column, row)
      cell = Point { east: column, north: row }.area()
      extents[course] = cell.joined(extents[course] else cell)
    }
  }

  rates: List<Rate?> = scan.rates.map(rate => if rate is none { none } else { 0 })
  coverage = DryCells.of(Grid { ..scan.value, rates })
  Courses { scan, motions, shares, winds, extents, coverage }
}

pub fn Courses.velocity_at(self, point: Point) -> Velocity {
  @motions[@shares.course_at(point)].velocity_at(point)
}

// Returns the worst weather that any course brings to the area, between two times after the grid.
pub fn Courses.weather(self, area: Area, start: Duration, end: Duration) -> Weather {
  // No storm's rain is lost, whatever the others do, and unseen ground is never dry.
  claim every course in 0..@motions.size {
    if @source(course, area, start, end) returns from {
      (result.is_wet or not @has_rain_on(course, from))
        and (result != :dry or is_seen(@scan.value, from))
    }
  }

  // Rain only comes on its own course.
  claim if result.is_wet {
    any course in 0..@motions.size {
      @source(course, area, start, end) returns _
        and @has_rain_on(course, @source(course, area, start, end))
    }
  }

  // The map asks this for every character, and few of the courses have anything to add. So they're
  // ruled out by one box around all of their sources, and then by a box around their own.
  widest = motion.rough_source(@winds, area, start, end)
  (cells, is_all_seen) = (@scan.cells_under(widest), @sees(widest))

  // This is why a course can be ruled out by `widest`.
  prove every course in 0..@motions.size {
    if @source(course, area, start, end) returns from { widest.holds(from) }
  }

  var worst = Weather.dry
  for course in 0..@motions.size {
    invariant every done in 0..course {
      if @source(done, area, start, end) returns from {
        (worst.is_wet or not @has_rain_on(done, from))
          and (worst != :dry or is_seen(@scan.value, from))
      }
    }

    is_in_doubt = worst == :dry and not is_all_seen
    if is_in_doubt or @may_have_rain(course, cells) {
      worst = grid.worse(worst, @brought_by(course, area, start, end, is_in_doubt))
    }
  }

  worst
}

// Whether no course brings unseen ground to the area. `weather` can't say, once one brings rain.
pub fn Courses.sees_sources(self, area: Area, start: Duration, end: Duration) -> Bool {
  claim if result { @has_seen_sources(area, start, end) }

  @sees(motion.rough_source(@winds, area, start, end)) or every course in 0..@motions.size {
    @sees(motion.rough_source(@motions[course].winds, area, start, end))
      or @sees(@source(course, area, start, end))
  }
}

// Returns the weather that one course brings. Unless `wants_unseen`, it may say dry for unknown.
fn Courses.brought_by(
  self,
  course: Int,
  area: Area,
  start: Duration,
  end: Duration,
  wants_unseen: Bool,
) -> Weather {
  claim if @source(course, area, start, end) returns from {
    result.is_wet == @has_rain_on(course, from)
      and (result != :dry or not wants_unseen or is_seen(@scan.value, from))
  }

  claim if result.is_wet { @source(course, area, start, end) returns _ }

  rough = motion.rough_source(@motions[course].winds, area, start, end)
  if @may_have_rain(course, @scan.cells_under(rough)) or (wants_unseen and not @sees(rough)) {
    @weather_on(course, @source(course, area, start, end))
  } else {
    :dry
  }
}

fn Courses.source(self, course: Int, area: Area, start: Duration, end: Duration) -> Area {
  claim result.holds(@motions[course].origin(area, start))
  claim result.holds(@motions[course].origin(area, end))

  @motions[course].source(area, start, end)
}

fn Courses.may_have_rain(self, course: Int, cells: Block) -> Bool {
  claim every area: Area {
    every part: Area {
      if @scan.cells_under(area) returns under {
        result or under != cells or not area.holds(part) or not @has_rain_on(course, part)
      }
    }
  }

  @extents[course] is some(extent) and extent.overlaps(cells)
}

fn Courses.sees(self, area: Area) -> Bool {
  claim every part: Area {
    if area.holds(part) and result { is_seen(@scan.value, part) }
  }

  @coverage.fill(@scan.value, area)
}

// Returns the worst weather in the area, leaving out rain that takes another course. Rain that the
// radar can't see could be on any course, so unseen ground counts for all of them.
fn Courses.weather_on(self, course: Int, area: Area) -> Weather {
  claim result.is_wet == @has_rain_on(course, area)
  claim if result == :dry { is_seen(@scan.value, area) }

  cells = @scan.cells_under(area)
  Block { west, south, east, north } = @scan.clip(cells) else return :unknown
  var worst: Weather = if @scan.has_cells(cells) { :dry } else { :unknown }
  for row in south..=north {
    invariant worst.is_wet == any done in south..row {
      any column in west..=east { @is_rain_on(course, column, done) }
    }

    invariant if worst == :dry {
      @scan.has_cells(cells) and every done in south..row {
        every column in west..=east { @scan.rate(column, done) is not none }
      }
    }

    worst = grid.worse(worst, @weather_in_row(course, row, west, east))
  }

  worst
}

fn Courses.weather_in_row(self, course: Int, row: Int, west: Int, east: Int) -> Weather {
  claim result.is_wet == any column in west..=east { @is_rain_on(course, column, row) }
  claim if result == :dry {
    every column in west..=east { @scan.rate(column, row) is not none }
  }

  var worst = Weather.dry
  for column in west..=east {
    weather = Weather.of(@scan.rate(column, row))
    if not weather.is_wet or @shares.course_of(@scan.value, column, row) == course {
      worst = grid.worse(worst, weather)
    }
  }

  worst
}
