// Finds where each patch of rain in one picture was in an earlier one.
import vectors { Vec2, vec2 }
import ./geometry { Block, Point }
import ./pictures { Picture, Pixel }
import ./speeds { Velocity, minutes_in }

// The fastest rain that's looked for, in meters a minute. It's 90 km/h.
pub const max_speed = 1500

// A patch is a square of this many pixels a side. Neighboring patches overlap by half.
const patch_side = 16
const patch_stride = 8

// A search looks no further than this many pixels from a picture's rain.
pub const margin = patch_side + 1

// A patch needs this much variation for its position to be recognized. One lone pixel of light
// rain has less.
const min_contrast = 4.0

// A match may leave this share of the patch's variation unexplained, since storms change shape.
const max_mismatch = 0.5

// A straight front matches equally well all along itself, so the slowest match is favored.
const top_speed_penalty = 0.02

// `top_speed` is in meters a minute. An echo that's inside slow rain can't be seen apart from it,
// and would hold it back, so a search for slow rain ends by discounting the pixels that fit worst.
pub table Search | top_speed: Size {
  any_rain       | max_speed
  slow_rain      | 400
}

// This is the most that one pixel's error counts for then.
const outlier_error = 0.25

pub data Match { at: Point, velocity: Velocity }

// `column` and `row` are those of its southwest pixel.
type Patch { picture: read Picture, column: Int, row: Int }

fn Patch.block(self) -> Block {
  Block { west: @column, south: @row, east: @column + patch_side - 1, north: @row + patch_side - 1 }
}

// Returns the share of the patch's variation that `earlier` doesn't explain, where 0 is a perfect
// match. Pixels that either scan missed are left out, so a blind spot doesn't look like rain that
// stands still. Returns none if what's left is too small or too featureless to judge.
fn Patch.mismatch(self, earlier: fn(Int, Int) -> F64?, max_error: F64 = F64.max_value()) -> F64? {
  var count = 0, sum = 0.0, squares = 0.0, error = 0.0
  for row in @row..@row + patch_side {
    for column in @column..@column + patch_side {
      now = @picture.pixel(column, row) else continue
      before = earlier(column, row) else continue
      count += 1
      sum += now
      squares += now * now
      error += min((now - before) * (now - before), max_error)
    }
  }

  if count * 2 < patch_side * patch_side { return none }
  contrast = squares - sum * sum / F64(count)
  if contrast < min_contrast { none } else { error / contrast }
}

// `shift` is how far the rain has moved, in pixels.
type Candidate { shift: Vec2<F64>, cost: F64 }

fn Candidate.consider(edit self, shift: Vec2<F64>, mismatch: F64?, radius: Int) {
  penalty = top_speed_penalty * shift.length_squared() / F64(radius * radius)
  cost = (mismatch else return) + penalty
  if cost < @cost { self = Candidate { shift, cost } }
}

// Returns how many pixels the patch has moved since `earlier`, or none if it can't be recognized
// within `radius` pixels.
fn Patch.shift_since(self, earlier: Picture, radius: Int, search: Search) -> Vec2<F64>? {
  // Most patches are empty, and aren't worth a search.
  if @mismatch((_, _) => 0.0) is none { return none }

  // Dry ground explains none of a patch, so it's only laid over rain.
  shifts = try pictures.shifts_onto(try earlier.rain, @block(), radius)
  var best = Candidate { shift: Vec2.zero(), cost: F64.infinity() }
  for north in shifts.south..=shifts.north {
    for east in shifts.west..=shifts.east {
      mismatch = @mismatch((column, row) => earlier.pixel(column - east, row - north))
      best.consider(vec2(F64(east), F64(north)), mismatch, radius)
    }
  }

  @refine(edit best, earlier, radius, F64.max_value())

  // If the best match is at the edge of the search, the true one is probably beyond it.
  is_inside = max(best.shift.x.abs(), best.shift.y.abs()) < F64(radius)
  if not is_inside or best.cost > max_mismatch { return none }

  if search == :slow_rain { @refine(edit best, earlier, radius, outlier_error) }
  best.shift
}

// An error of one pixel would grow to twelve in an hour, so this closes in on a fraction of one.
fn Patch.refine(self, edit best: Candidate, earlier: Picture, radius: Int, max_error: F64) {
  for step in [0.5, 0.25, 0.125, 0.0625] {
    around = best.shift
    for north in [-step, 0.0, step] {
      for east in [-step, 0.0, step] {
        shift = around + vec2(east, north)
        mismatch =
          @mismatch((column, row) => earlier.blend(vec2(F64(column), F64(row)) - shift), max_error)
        best.consider(shift, mismatch, radius)
      }
    }
  }
}

// Returns a match for each patch that can be recognized in both pictures.
pub fn matches(earlier: Picture, later: Picture, search: Search = :any_rain) -> List<Match> {
  require earlier.time < later.time and earlier.raster == later.raster

  (raster, rain) = (later.raster, later.rain else return [])
  gap = later.time - earlier.time
  radius = search_radius(gap, raster.pixel_size, search)
  speed_per_pixel = F64(raster.pixel_size) / minutes_in(gap)

  var found = List<Match>()
  for row in 0..raster.rows - patch_stride by patch_stride {
    for column in 0..raster.columns - patch_stride by patch_stride {
      patch = Patch { picture: later, column, row }
      if not patch.block().overlaps(rain) { continue }
      shift = patch.shift_since(earlier, radius, search) else continue
      at = raster.corner_of(Pixel { east: column + patch_side / 2, north: row + patch_side / 2 })
      found.push(Match { at, velocity: shift.scale(speed_per_pixel) })
    }
  }

  found
}

// Whether the rain in these pixels has too little contrast to be sure of a match by itself.
pub fn is_faint(picture: Picture, pixels: [Pixel]) -> Bool {
  var squares = 0.0
  for pixel in pixels {
    squares += (picture.rain_at(pixel) else panic("it's wet")).powi(2)
  }

  squares < 2.0 * min_contrast
}

// Returns how many pixels away rain is looked for, in a picture that's `gap` older.
pub fn search_radius(gap: Duration, pixel_size: Int, search: Search = :any_rain) -> Int {
  max_travel(gap, search.top_speed).ceil_div(pixel_size) + 1
}

// Returns how many meters rain can cover in this time.
pub fn max_travel(elapsed: Duration, top_speed: Size = max_speed) -> Size {
  require elapsed >= 0s

  (elapsed.ms() * top_speed).ceil_div(60_000)
}
