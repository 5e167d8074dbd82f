// Skies that are drawn at random, with storms and echoes.
import math { tau }
import random { Rng }
import ./grid
import ./radar { Outlook, Radar }
import ./samples { Echo, Shower, at, half_hour, noon }

// The example town's waiting post.
pub const post = at(49_500, 50_000)

pub fn fresh_outlook(showers: [Shower], echoes: [Echo]) -> Outlook {
  Radar.new(half_hour(showers, echoes), post.area()).outlook(noon + 45s, 15m)
    else panic("it's fresh")
}

// Draws a storm that will reach the post within the hour, at a speed from `slowest` to twice that.
pub fn draw_storm(edit rng: Rng, slowest: Int) -> Shower {
  (speed, angle) = (rng.between(slowest, 2 * slowest), rng.float() * tau)
  east = (F64(speed) * angle.cos()).round().to_int_clamped()
  north = (F64(speed) * angle.sin()).round().to_int_clamped()
  radius = rng.between(3000, 11_000)
  minutes = (radius + min(speed * rng.between(8, 50), 35_000)) / speed
  start = post.moved(-east * minutes, -north * minutes)
  Shower { start, east, north, radius, peak: grid.Rate(rng.between(50, 300)) }
}

// Draws echoes within 15 km of the post. One in four is a hilltop, and half of them flicker.
pub fn draw_echoes(edit rng: Rng) -> List<Echo> {
  List.filled_by(rng.between(3, 12), _ => Echo {
    at: post.moved(rng.between(-15_000, 15_000), rng.between(-15_000, 15_000)),
    rates: List.filled_by(
      if rng.chance(0.5) { 7 } else { 1 },
      _ => grid.Rate(rng.between(20, 300)),
    ),
    side: if rng.chance(0.25) { rng.between(2, 3) } else { 1 },
  })
}
