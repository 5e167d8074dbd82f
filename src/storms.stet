// Invented storms, and the grids that a radar in the middle of town would make of them.
import random
import shading
import vectors { Vec2, vec2 }
import ./geometry { Point }
import ./grid { Grid, Rate }

const cell_size = 500
const range_meters = 50_000

table Kind    | title: Str {
  squall_line | "a squall line"
  showers     | "scattered showers"
  rain_bands  | "bands of steady rain"
}

// `heading` is a unit vector. `texture` picks the part of the noise that shapes this storm.
pub type Storm {
  kind: Kind,
  center: Point,
  start: Moment,
  heading: Vec2<F64>,
  km_per_minute: F64,
  texture: Vec2<F64>,
}

// The same number always gives the same storm, which is near `center` at `start`.
pub fn Storm.new(number: Size, center: Point, start: Moment) -> Storm {
  var rng = random.new(number)

  // Storms come from the west half of the map, so that the blind spot is seldom upwind.
  angle = (rng.float() * 140.0 - 70.0).to_radians()
  Storm {
    kind: Kind.all[number % Kind.all.size],
    center,
    start,
    heading: vec2(angle.cos(), angle.sin()),
    km_per_minute: 0.3 + rng.float() * 0.25,
    texture: vec2(rng.float(), rng.float()).scale(500.0),
  }
}

pub fn Storm.title(self) -> Str { @kind.title }

// Smooth noise from -0.5 to 0.5, whose bumps are about `size_km` apart.
fn Storm.bumps(self, at: Vec2<F64>, size_km: F64) -> F64 {
  // One layer of noise has square bumps, so a second is laid across it at an angle.
  turned = vec2(0.8 * at.x - 0.6 * at.y, 0.6 * at.x + 0.8 * at.y)
  (@noise(at.scale(1.0 / size_km)) + @noise(turned.scale(1.0 / size_km))) / 2.0 - 0.5
}

fn Storm.noise(self, at: Vec2<F64>) -> F64 { F64(shading.noise((at + @texture).to_f32())) }

// Returns the rain's strength, where 0 is its edge and 1 is a downpour.
fn Storm.strength(self, offset_km: Vec2<F64>, minutes: F64) -> F64 {
  carried = offset_km - @heading.scale(@km_per_minute * minutes)

  // The fine detail slides across the rest, so a storm changes shape and no forecast is perfect.
  detail = @bumps(carried + vec2(0.03, -0.04).scale(minutes), 3.0)
  downwind = carried.dot(@heading) + 9.0 * @bumps(carried, 14.0)
  match @kind {
    :showers => 4.0 * @bumps(carried, 6.5) + 0.7 * detail - 0.25
    :squall_line => {
      behind_front = wrapped(-downwind - 9.0, 36.0)
      min(behind_front / 1.5, 1.25 - behind_front / 9.0) + detail - 0.2
    }
    :rain_bands => {
      from_middle = (wrapped(downwind + 9.0, 26.0) - 13.0).abs()
      0.55 - from_middle / 14.0 + 0.6 * detail
    }
  }
}

fn wrapped(value: F64, period: F64) -> F64 { value - (value / period).floor() * period }

// The true rainfall, whether or not the radar can see it.
pub fn Storm.rate(self, point: Point, time: Moment) -> Rate {
  strength = @strength(@offset_km(point), (time - @start).float_seconds() / 60.0)
  if strength <= 0.0 { return 0 }
  tenths = 2.0 * (min(strength, 1.1) * 5.0).exp()
  Rate(tenths.to_int() else panic("the strength is limited"))
}

fn Storm.offset_km(self, point: Point) -> Vec2<F64> {
  vec2(F64(point.east - @center.east), F64(point.north - @center.north)).scale(0.001)
}

// The radar has a limited range, and a hill hides a wedge to its southeast.
fn Storm.is_visible(self, point: Point) -> Bool {
  offset = @offset_km(point)
  is_behind_hill = offset.x > 5.5 and -0.5 < offset.y / offset.x < -0.3
  @center.distance_to(point) <= range_meters and not is_behind_hill
}

pub fn Storm.scan(self, time: Moment) -> Grid {
  side = 2 * range_meters / cell_size
  corner = @center.moved(-range_meters, -range_meters)
  first_center = corner.moved(cell_size / 2, cell_size / 2)
  rates: List<Rate?> = List.filled_by(side * side, index => {
    point = first_center.moved(index % side * cell_size, index / side * cell_size)
    if @is_visible(point) { @rate(point, time) } else { none }
  })

  Grid { time, corner, cell_size, columns: side, rows: side, rates }
}
