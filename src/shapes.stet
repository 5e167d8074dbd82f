// Finds the one steady course that lays all of a storm over itself in the earlier pictures. A patch
// sees only part of a storm, over one gap. This sees both ends of a band, and across an outage.
import vectors { Vec2, vec2 }
import ./pictures { Picture, Pixel, Sheet }
import ./speeds { Velocity, minutes_in }

// A large storm is compared by about this many of its pixels.
const sample_size = 1000

// A storm has kept its shape if no more of it than this is unexplained, though all of it may have
// grown or faded by up to `max_growth` times.
const max_mismatch = 0.03
const max_growth = 4.0

// An outlier's error is over this many times the median, and over `min_outlier` of the median rate.
const outlier_ratio = 5.0
const min_outlier = 0.1

// An older picture may make the fit to the newer ones this many times worse, and `slight_mismatch`
// more. Beyond that, the storm has changed course.
const max_strain = 3.0
const slight_mismatch = 0.0003

// Once a storm has been traced back this long and this many meters, older pictures would only blend
// in any course that it had before.
const long_span = 15m
const long_distance = 3000.0

// A steady course is preferred to the guess, unless its mismatch is greater by more than this.
const tie_margin = 0.002

// A straight front fits equally well all along itself, so the slowest course is favored this much.
const speed_penalty = 0.0002

// A search ends once a step is under this many meters a minute, or after `max_steps`.
const min_step = 0.1
const max_steps = 40

// A picture with its rates blurred, since sharp edges fit best when they move by whole pixels. They
// aren't on a logarithmic scale, which would sharpen the edges again.
pub type Blur { picture: Picture, rates: Sheet<F64> }

pub fn Blur.of(take picture: Picture) -> Blur {
  sharp = Sheet.of(picture.brightness.block, pixel => {
    pictures.tenths_of(try picture.brightness.at(pixel))
  })

  Blur { picture, rates: blurred(blurred(sharp, 1, 0), 0, 1) }
}

fn blurred(sheet: Sheet<F64>, east: Int, north: Int) -> Sheet<F64> {
  Sheet.of(sheet.block, pixel => {
    sides = (try sheet.at(pixel.moved(east, north))) + (try sheet.at(pixel.moved(-east, -north)))
    sides / 4.0 + (try sheet.at(pixel)) / 2.0
  })
}

// It's 1 for a wet pixel and 0 for a dry one, and isn't blurred.
fn Blur.wetness(self, pixel: Pixel) -> F64? {
  if @picture.is_dry_at(pixel) { 0.0 } else { @picture.rain_at(pixel).map(_ => 1.0) }
}

// `slope` is how much the rate rises with each pixel toward the east (x) and the north (y).
type Sample { pixel: Pixel, rate: F64, slope: Vec2<F64> }

fn Blur.sample_at(self, pixel: Pixel) -> Sample? {
  east = (try @rates.at(pixel.moved(1, 0))) - (try @rates.at(pixel.moved(-1, 0)))
  north = (try @rates.at(pixel.moved(0, 1))) - (try @rates.at(pixel.moved(0, -1)))
  Sample { pixel, rate: try @rates.at(pixel), slope: vec2(east, north).scale(0.5) }
}

// Returns the value at `shift` pixels upwind of this one.
fn Sample.upwind(self, shift: Vec2<F64>, value: fn(Pixel) -> F64?) -> F64? {
  from = vec2(F64(@pixel.east), F64(@pixel.north)) - shift
  pictures.blend(from, (east, north) => value(Pixel { east, north }))
}

// The sums of a least-squares fit, over `count` samples. `xx`, `xy` and `yy` are the matrix of its
// normal equations, and `pull` is their right side.
type Sums {
  count: Int = 0,
  error: F64 = 0.0,
  energy: F64 = 0.0,
  xx: F64 = 0.0,
  xy: F64 = 0.0,
  yy: F64 = 0.0,
  pull: Vec2<F64> = Vec2 { x: 0.0, y: 0.0 },
}

// `slope` is how much the error falls as the velocity rises.
fn Sums.add(edit self, rate: F64, error: F64, slope: Vec2<F64>) {
  @count += 1
  @error += error * error
  @energy += rate * rate
  @xx += slope.x * slope.x
  @xy += slope.x * slope.y
  @yy += slope.y * slope.y
  @pull += slope.scale(error)
}

// Returns the share of the storm that's unexplained, where 0 is a perfect fit.
fn Sums.mismatch(self) -> F64 {
  if @energy > 0.0 { @error / @energy } else { 1.0 }
}

// Returns the change to `velocity` that should fit best, or none if there was nothing to go by.
fn Sums.step_from(self, velocity: Velocity) -> Velocity? {
  penalty = speed_penalty * (@xx + @yy)
  (xx, yy, pull) = (@xx + penalty, @yy + penalty, @pull - velocity.scale(penalty))
  determinant = xx * yy - @xy * @xy
  if determinant <= 0.0 { return none }
  vec2(yy * pull.x - @xy * pull.y, xx * pull.y - @xy * pull.x).scale(1.0 / determinant)
}

// A storm in the last picture that shows it. Out of `size` pixels that were picked from its rain
// and the ground beside it, `samples` has those that are clear of blind spots.
type Shape { blur: read Blur, samples: List<Sample>, size: Int, median_rate: F64 }

fn Shape.of(blur: Blur, rain: [Pixel]) -> Shape? {
  ground = ground_of(blur.picture, rain)
  stride = ground.size.ceil_div(sample_size)
  picked = List.filled_by(ground.size / stride, index => ground[index * stride])
  samples = picked.filter_map(pixel => blur.sample_at(pixel))
  if samples.is_empty() { return none }
  Shape { blur, samples, size: picked.size, median_rate: median(samples.map(one => one.rate)) }
}

// Returns these pixels, all the rain that's joined to them, and the pixels beside that. They may be
// mere scraps of a small shower, if the rest of it is suspected of being an echo.
fn ground_of(picture: Picture, rain: [Pixel]) -> List<Pixel> {
  var ground = Set.of(rain), waiting = copy rain
  while waiting.pop() is some(pixel) {
    for near in pictures.pixels_of(pixel.area().grown(1)) {
      if ground.has(near) { continue }
      ground.add(near)
      if picture.rain_at(near) is not none { waiting.push(near) }
    }
  }

  ground.keys()
}

// Returns how many pixels rain has moved since an earlier picture, at one meter a minute.
fn Shape.scale_since(self, past: Blur) -> F64 {
  minutes_in(@blur.picture.time - past.picture.time) / F64(past.picture.raster.pixel_size)
}

// The pixels that fit worst may be an echo inside the storm, which would hold it back. They may
// also be the ends of a band, which are all that show how it slides.
type Outliers = ignored | counted

// Traces the storm back to each of the earlier pictures, with this velocity at each of its pixels.
fn Shape.compare(
  self,
  earlier: [read Blur],
  velocity: fn(Pixel) -> Velocity,
  outliers: Outliers = :ignored,
) -> Sums {
  var sums = Sums {}
  for past in earlier {
    scale = @scale_since(past)
    pairs = @samples.filter_map(now => {
      (now, try now.upwind(velocity(now.pixel).scale(scale), pixel => past.rates.at(pixel)))
    })

    growth = @growth(pairs) else continue
    errors = pairs.map(((now, before)) => before * growth - now.rate)
    limit =
      max(outlier_ratio * median(errors.map(error => error.abs())), min_outlier * @median_rate)
    for index, (now, _) in pairs {
      if outliers == :counted or errors[index].abs() <= limit {
        sums.add(now.rate, errors[index], now.slope.scale(scale))
      }
    }
  }

  sums
}

// Returns how many times stronger the storm's core has become. Each sample has its earlier rate.
fn Shape.growth(self, pairs: [(Sample, F64)]) -> F64? {
  ratios = pairs.filter_map(((now, before)) => {
    if now.rate >= @median_rate and before > 0.0 { now.rate / before } else { none }
  })

  if ratios.is_empty() { none } else { median(ratios).clamp(1.0 / max_growth, max_growth) }
}

fn Shape.mismatch(self, earlier: [read Blur], velocity: Velocity) -> F64 {
  @compare(earlier, _ => velocity).mismatch()
}

// Returns the velocity near `guess` that fits all of these pictures best.
fn Shape.search(self, earlier: [read Blur], guess: Velocity, outliers: Outliers) -> Velocity {
  var velocity = guess
  for _ in 0..max_steps {
    step = @compare(earlier, _ => velocity, outliers).step_from(velocity) else break
    velocity += step
    if step.length() < min_step { break }
  }

  velocity
}

// Whether at least half of the storm is in sight in an earlier picture, and looks the same there.
fn Shape.is_found_in(self, past: Blur, velocity: Velocity) -> Bool {
  sums = @compare([past], _ => velocity)
  sums.count * 2 >= @size and sums.mismatch() <= max_mismatch
}

// Counts the wet pixels that are traced back to ground that's dry all around, and the reverse.
fn Shape.count_strays(self, earlier: [read Blur], velocity: fn(Pixel) -> Velocity) -> Int {
  earlier.sum(past => @samples.count(now => {
    shift = velocity(now.pixel).scale(@scale_since(past))
    now.upwind(shift, pixel => past.wetness(pixel)) is some(before)
      and @blur.wetness(now.pixel) is some(after)
      and (after - before).abs() > 0.99
  }))
}

// Returns whether the first motion follows the storm's outline better than the second, or none if
// they're within one pixel a picture. Unlike the rates, an outline isn't swayed by a strong echo.
fn Shape.has_truer_outline(
  self,
  earlier: [read Blur],
  first: fn(Pixel) -> Velocity,
  second: fn(Pixel) -> Velocity,
) -> Bool? {
  lead = @count_strays(earlier, second) - @count_strays(earlier, first)
  if lead.abs() <= earlier.size { none } else { lead > 0 }
}

// The storm has kept its shape and this velocity for `span`.
pub data Fit { velocity: Velocity, span: Duration }

// Follows the storm back from `guess`, and also returns the pictures that it was found in. Each
// makes the course exact enough to find it in an older one.
fn Shape.trace_back(self, earlier: [read Blur], guess: Velocity) -> (Fit, List<read Blur>) {
  var velocity = guess, span = 0s, kept = List<read Blur>()
  for index, past in reverse earlier {
    if span >= long_span and speeds.distance(velocity, span) >= long_distance { break }

    // A picture that's under half as old again adds little, unless it's the oldest.
    gap = @blur.picture.time - past.picture.time
    if index > 0 and gap * 2 < span * 3 { continue }

    kept.push(past)
    (wary, plain) = (@search(kept, velocity, :ignored), @search(kept, velocity, :counted))
    closer = if @has_truer_outline(earlier, _ => plain, _ => wary) == true { plain } else { wary }
    newer = kept[..kept.size - 1]
    allowed = max_strain * @mismatch(newer, velocity) + slight_mismatch
    if @mismatch(newer, closer) <= allowed and @is_found_in(past, closer) {
      (velocity, span) = (closer, gap)
    } else {
      _ = kept.pop()
    }
  }

  (Fit { velocity: velocity.map(speed => speed.round()), span }, kept)
}

// The pictures run from oldest to newest, and `rain` is the storm's pixels in the last one. Returns
// none unless a steady course improves on `guess`. It doesn't if the storm has changed shape, or if
// its parts have their own winds.
pub fn fit(blurs: [read Blur], rain: [Pixel], guess: fn(Pixel) -> Velocity) -> Fit? {
  require blurs.size > 0 and rain.size > 0

  (earlier, shape) = (blurs[..blurs.size - 1], try Shape.of(blurs[blurs.size - 1], rain))
  (steady, kept) = shape.trace_back(earlier, guess(rain[rain.size / 2]))
  if kept.is_empty() { return none }

  is_better = shape.has_truer_outline(earlier, _ => steady.velocity, guess)
    else (shape.mismatch(kept, steady.velocity)
      <= shape.compare(kept, guess).mismatch() + tie_margin)
  if is_better { steady } else { none }
}

pub fn median(take values: List<F64>) -> F64 {
  values.sort_by(value => value)
  (values[(values.size - 1) / 2] + values[values.size / 2]) / 2.0
}
