// How one storm is moving in each part of the map, from the patches that were matched, or from
// its whole shape if it has kept that.
part proofs/motion

import vectors { vec2 }
import ./geometry { Area, Point }
import ./patches { Match }
import ./pictures { Picture }
import ./shapes { Blur, Fit, median }
import ./speeds { Velocity, minutes_in }

// Rain hardly moves between grids that are closer together than `good_gap`, and has changed too
// much between those that are further apart than `max_gap`.
const good_gap = 4m
const max_gap = 20m

// This many pairs of grids are compared, to even out the errors of any one.
const max_pairs = 3

// A match that's slower than this many meters a minute, or 4.5 km/h, is of something that stands
// still, and says nothing about the rain around it.
const min_speed = 75.0

// Rain that's slower than this moves so little from one grid to the next that a single echo inside
// it can halve its measured speed. So it's measured again, over as long a gap as there is.
const slow_speed = 300.0

// A storm that has kept its shape and its course for this long needs no more to go by.
const steady_time = 10m

// Patches that are all within this share of a storm's steady course are as likely to be right.
const max_difference = 0.03

// One or two matches could be chance.
const min_matches = 3

// A place moves with the median of this many of its nearest matches, which outvotes false ones.
const voters = 21

// Velocities are stored at the nodes of a square lattice with this many a side.
const side = 24

// A path is traced back in steps of this length, so that it can bend.
const trace_step = 5m

// No match is this fast, in meters a minute, even on cells of 100 km that are a minute apart.
const max_wind = 1_000_000

// `winds` is a box around all of the velocities, with 2 meters a minute to spare for rounding.
pub type Motion {
  corner: Point,
  spacing: Int,
  velocities: List<Velocity>,
  pub readonly winds: Area,
}
  where spacing > 0 and velocities.size == side * side,
    -max_wind <= min(winds.west, winds.south) and max(winds.east, winds.north) <= max_wind,
    velocities.all(velocity => is_inside(velocity, winds, 2.0))

fn is_inside(velocity: Velocity, winds: Area, spare: F64) -> Bool {
  F64(winds.west) + spare <= velocity.x <= F64(winds.east) - spare
    and F64(winds.south) + spare <= velocity.y <= F64(winds.north) - spare
}

// One grid, as it's used to measure one storm. `storm` has only that storm's rain, for matching
// patches. `sky` has all the rain, even what may be an echo, for fitting the storm's whole shape.
pub data Shot { storm: Picture, sky: read Blur }

fn Shot.time(self) -> Moment { @storm.time }

// A motion, and how long the storm has been seen to keep it.
type Estimate { motion: Motion, span: Duration }

// Returns none if the storm can't be followed, or not yet. The shots run from oldest to newest.
pub fn estimate(shots: [Shot]) -> Motion? {
  (by_patches, since) = try match_patches(shots)
  last = shots.find_last_where(shot => shot.storm.wet_pixels().size > 0) else return by_patches
  (rain, raster) = (shots[last].storm.wet_pixels(), shots[last].storm.raster)

  var best = Estimate { motion: by_patches, span: shots[last].time() - since }
  middle = raster.center_of(rain[rain.size / 2])
  fit = shapes.fit(shots[..=last].map(shot => shot.sky), rain, pixel => {
    best.motion.velocity_at(raster.center_of(pixel))
  })

  if fit is some(steady) { best.correct_by(steady, middle) }
  if best.is_too_brief(middle, raster.pixel_size) { none } else { best.motion }
}

// Returns the motion that the latest patches show, and the time of the oldest shot that they show
// it in.
fn match_patches(shots: [Shot]) -> (Motion, Moment)? {
  var found = List<Match>(), later = shots.size - 1, first_matched = later
  for _ in 0..max_pairs {
    earlier = partner(shots, later) else break
    moving =
      matches_between(shots, earlier, later).filter(one => one.velocity.length() >= min_speed)
    if moving.size > 0 { first_matched = earlier }
    found.append(moving)
    later = earlier
  }

  if found.size < min_matches { return none }
  (Motion.of(found), shots[first_matched].time())
}

// Takes the one steady course of the storm that's `at` this point, if that has held for long enough
// and the patches don't agree with it.
fn Estimate.correct_by(edit self, steady: Fit, at: Point) {
  // A fit skips some pictures, so it only has to go back two thirds as far as the patches.
  if steady.span < min(@span * 2 / 3, steady_time) { return }

  @span = max(@span, steady.span)
  if not @motion.agrees_with(steady.velocity) {
    @motion = Motion.of([Match { at, velocity: steady.velocity }])
  }
}

// A short gap doesn't settle a course until the rain moves half a pixel in it.
fn Estimate.is_too_brief(self, at: Point, pixel_size: Int) -> Bool {
  @span < good_gap and speeds.distance(@motion.velocity_at(at), @span) < F64(pixel_size) / 2.0
}

fn Motion.agrees_with(self, steady: Velocity) -> Bool {
  @velocities.all(velocity => (velocity - steady).length() <= max_difference * steady.length())
}

fn matches_between(shots: [Shot], earlier: Int, later: Int) -> List<Match> {
  newer = shots[later].storm
  var found = patches.matches(shots[earlier].storm, newer)
  if not found.any(is_slow) { return found }

  oldest =
    shots.first_where(shot => newer.time - shot.time() <= max_gap) else panic("`earlier` is one")
  again = patches.matches(oldest.storm, newer, :slow_rain)
  for edit one in found {
    if is_slow(one) and again.first_where(other => other.at == one.at) is some(better) {
      one = better
    }
  }

  found
}

fn is_slow(one: Match) -> Bool { one.velocity.length() < slow_speed }

// Returns the position of the earlier shot to compare with the one at `later`.
fn partner(shots: [Shot], later: Int) -> Size? {
  time = (try shots.get(later)).time()
  shots.find_last_where(shot => good_gap <= time - shot.time() <= max_gap)
    else shots.find_where(shot => 0s < time - shot.time() < good_gap)
}

fn Motion.of(found: [Match]) -> Motion {
  bounds = box_around(found.map(one => one.at))
  corner = Point { east: bounds.west, north: bounds.south }
  spacing = max(bounds.width(), bounds.height()) / (side - 1) + 1
  velocities = List.filled_by(side * side, node => {
    local_median(found, corner.moved(node % side * spacing, node / side * spacing))
  })

  rounded =
    velocities.map(velocity => Point { east: meters(velocity.x), north: meters(velocity.y) })
  Motion { corner, spacing, velocities, winds: box_around(rounded).grown(3) }
}

fn box_around(points: [Point]) -> Area {
  var box = points[0].area()
  for point in points { box = box.joined(point.area()) }

  box
}

fn local_median(found: [Match], point: Point) -> Velocity {
  var by_distance = found.map(one => (one.at.distance_to(point), one.velocity))
  by_distance.sort_by_int(pair => pair.0)
  nearest = by_distance.first_items(voters)
  vec2(median(nearest.map(pair => pair.1.x)), median(nearest.map(pair => pair.1.y)))
}

// Returns the node before this offset, and how far the offset is from it to the next, from 0 to 1.
// Beyond the lattice, rain is taken to move as it does at the edge.
fn Motion.locate(self, offset: Int) -> (Int, F64) {
  claim 0 <= result.0 < side - 1 and 0.0 <= result.1 <= 1.0

  inside = offset.clamp(0, (side - 1) * @spacing - 1)
  (inside / @spacing, F64(inside % @spacing) / F64(@spacing))
}

pub fn Motion.velocity_at(self, point: Point) -> Velocity {
  claim is_inside(result, @winds, 1.0)

  (column, right) = @locate(point.east - @corner.east)
  (row, up) = @locate(point.north - @corner.north)
  node = row * side + column
  below = @velocities[node].mix(@velocities[node + 1], right)
  above = @velocities[node + side].mix(@velocities[node + side + 1], right)
  proof mix_stays_inside(@velocities[node], @velocities[node + 1], right, @winds, 2.0)
  proof mix_stays_inside(@velocities[node + side], @velocities[node + side + 1], right, @winds, 2.0)
  proof mix_stays_inside(below, above, up, @winds, 1.5)
  below.mix(above, up)
}

// Returns the ground whose weather passes over `area` between two leads. They should be no more
// than a minute or so apart, since the path between them is a box.
pub fn Motion.source(self, area: Area, start: Duration, end: Duration) -> Area {
  claim result.holds(@origin(area, start)) and result.holds(@origin(area, end))

  @origin(area, start).joined(@origin(area, end))
}

// Returns a box around the `source` of any motion that's within these winds. It's much quicker to
// work out.
pub fn rough_source(winds: Area, area: Area, start: Duration, end: Duration) -> Area {
  claim every one: Motion {
    if winds.holds(one.winds) and one.source(area, start, end) returns exact { result.holds(exact) }
  }

  rough_origin(winds, area, start).joined(rough_origin(winds, area, end))
}

fn rough_origin(winds: Area, area: Area, lead: Duration) -> Area {
  claim every one: Motion {
    if winds.holds(one.winds) and one.origin(area, lead) returns exact { result.holds(exact) }
  }

  time = max(lead, 0s).micros()
  Area {
    west: area.west - winds.east * time / 60_000_000 - 2,
    south: area.south - winds.north * time / 60_000_000 - 2,
    east: area.east - winds.west * time / 60_000_000 + 2,
    north: area.north - winds.south * time / 60_000_000 + 2,
  }
}

// Returns where the weather was that will be over `area` once `lead` has passed.
pub fn Motion.origin(self, area: Area, lead: Duration) -> Area {
  claim @carries(result, area, lead)
  claim result.has_size_of(area)
  claim @is_within_reach(result, area, max(lead, 0s).micros(), 1)

  var origin = area, left = lead
  while left > 0s {
    invariant every from: Area { @carries(from, area, lead) == @carries(from, origin, left) }
    invariant @is_within_reach(
      origin,
      area,
      lead.micros() - left.micros(),
      if left > 0s { 0 } else { 1 },
    )

    step = min(left, trace_step)
    origin = @upwind(origin, step)
    left -= step
  }

  origin
}

fn Motion.upwind(self, area: Area, time: Duration) -> Area {
  spec wind = travel(@velocity_at(area.center()), time)
  claim result.west + wind.0 == area.west and result.east + wind.0 == area.east
  claim result.south + wind.1 == area.south and result.north + wind.1 == area.north
  claim if 0s <= time <= 5m {
    @is_within_reach(result, area, time.micros(), if time == 5m { 0 } else { 1 })
  }

  velocity = @velocity_at(area.center())
  (east, north) = travel(velocity, time)
  if 0s <= time <= 5m {
    proof travel_stays_inside(east, velocity.x, time.micros(), @winds.west, @winds.east)
    proof travel_stays_inside(north, velocity.y, time.micros(), @winds.south, @winds.north)
  }

  area.moved(-east, -north)
}

// Returns the whole meters east and north that rain covers in this time.
pub fn travel(velocity: Velocity, time: Duration) -> (Int, Int) {
  claim if 0s <= time <= 5m and velocity.x.abs() <= 1e6 and velocity.y.abs() <= 1e6 {
    (F64(result.0) - velocity.x * F64(time.micros()) / 60e6).abs() <= 0.51
      and (F64(result.1) - velocity.y * F64(time.micros()) / 60e6).abs() <= 0.51
  }

  distance = velocity.scale(minutes_in(time))
  (meters(distance.x), meters(distance.y))
}

fn meters(distance: F64) -> Int { distance.round().to_int() else panic("speeds are limited") }

// Whether some wind in `winds` takes `from` to within `slack` meters of `to`, in this time.
spec fn Motion.is_within_reach(self, from: Area, to: Area, micros: Int, slack: Int) -> Bool {
  (east, north) = (to.west - from.west, to.south - from.south)
  (east + slack) * 60_000_000 >= @winds.west * micros
    and (east - slack) * 60_000_000 <= @winds.east * micros
    and (north + slack) * 60_000_000 >= @winds.south * micros
    and (north - slack) * 60_000_000 <= @winds.north * micros
}

// Whether going upwind from `to` for all of `lead`, five minutes at a time, ends at `from`.
pub spec fn Motion.carries(self, from: Area, to: Area, lead: Duration) -> Bool {
  decreases lead.micros()

  if lead <= 0s { return from == to }
  step = min(lead, 5m)
  @upwind(to, step) returns _ and @carries(from, @upwind(to, step), lead - step)
}
