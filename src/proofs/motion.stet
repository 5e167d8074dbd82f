// Rounding never takes a velocity, or the distance that it covers, out of a Motion's `winds`.
part of motion

proof fn mix_stays_inside(a: Velocity, b: Velocity, share: F64, winds: Area, spare: F64) {
  require -max_wind <= min(winds.west, winds.south) and max(winds.east, winds.north) <= max_wind
  require spare == 2.0 or spare == 1.5, 0.0 <= share <= 1.0
  require is_inside(a, winds, spare), is_inside(b, winds, spare)
  claim is_inside(a.mix(b, share), winds, spare - 0.5)

  stays_between(a.x, b.x, share)
  stays_between(a.y, b.y, share)
}

proof fn stays_between(a: F64, b: F64, share: F64) {
  require a.abs() <= 1e6, b.abs() <= 1e6, 0.0 <= share <= 1.0
  claim min(a, b) - 0.01 <= a + (b - a) * share <= max(a, b) + 0.01
}

proof fn travel_stays_inside(meters: Int, speed: F64, micros: Int, low: Int, high: Int) {
  require -max_wind <= low <= high <= max_wind, 0 <= micros <= 300_000_000
  require F64(low) + 1.0 <= speed <= F64(high) - 1.0
  require (F64(meters) - speed * F64(micros) / 60e6).abs() <= 0.51

  spec slack = if micros == 300_000_000 { 0 } else { 1 }
  claim (meters + slack) * 60_000_000 >= low * micros
  claim (meters - slack) * 60_000_000 <= high * micros
}
