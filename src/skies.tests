// Skies that are drawn at random, with storms and echoes.
import math { tau }
import random { Rng }
import ./grid
import ./radar { Outlook, Radar }
import ./samples { Echo, Shower, at, noon, wide_scans }

// The example town's waiting post.
pub const post = at(49_500, 50_000)

// Returns the outlook once the grid from noon is this old.
pub fn outlook_of(take scans: List<Frozen<grid.Grid>>, age: Duration = 45s) -> Outlook {
  Radar.new(scans, post.area()).outlook(noon + age, 15m) else panic("it's fresh")
}

// Returns the outlook for a folder that holds this many wide scans.
pub fn fresh_outlook(showers: [Shower], echoes: [Echo], grids: Size = 7) -> Outlook {
  outlook_of(copy wide_scans(showers, echoes).last_items(grids))
}

// Draws a storm that will reach the post within the hour, at a speed from `slowest` to twice that.
pub fn draw_storm(
  edit rng: Rng,
  slowest: Int,
  min_radius: Int = 3000,
  max_radius: Int = 11_000,
) -> Shower {
  (speed, angle) = (rng.between(slowest, 2 * slowest), rng.float() * tau)
  east = (F64(speed) * angle.cos()).round().to_int_clamped()
  north = (F64(speed) * angle.sin()).round().to_int_clamped()
  radius = rng.between(min_radius, max_radius)
  minutes = (radius + min(speed * rng.between(8, 50), 35_000)) / speed
  start = post.moved(-east * minutes, -north * minutes)
  Shower { start, east, north, radius, peak: grid.Rate(rng.between(50, 300)) }
}

// Draws a band that's up to 40 km long, at any slant. One of its ends will reach the post.
pub fn draw_band(edit rng: Rng) -> Shower {
  end = draw_storm(edit rng, rng.between(100, 300), 3000, 6000)
  (length, angle) = (F64(rng.between(10_000, 40_000)), rng.float() * tau)
  (east, north) = (length * angle.cos(), length * angle.sin())
  Shower { ..end, length: (east.to_int_clamped(), north.to_int_clamped()) }
}

pub type Spacing = even | after_outage | uneven

// Draws how many minutes before noon each of the last half hour's grids is, oldest first.
pub fn draw_times(edit rng: Rng, spacing: Spacing) -> List<Int> {
  all = List.filled_by(31, index => 30 - index)
  pace = rng.between(1, if spacing == :even and rng.chance(0.5) { 20 } else { 3 })
  match spacing {
    :even => all.filter(minutes => minutes % pace == 0)
    :after_outage => {
      (down, back) = (rng.between(18, 30), pace * rng.between(1, 2))
      all.filter(minutes => minutes % pace == 0 and not back < minutes < down)
    }
    :uneven => all.filter(minutes => minutes == 0 or rng.chance(0.25))
  }
}

// Draws a small shower that will reach the post, and then other rain within 30 km of it, on any
// course. One in three is the shower's twin. They're all separate from each other in every grid.
pub fn draw_separate_rain(edit rng: Rng, count: Int) -> List<Shower> {
  shower = draw_storm(edit rng, rng.between(200, 500), 3000, 4000)
  var all: List<Shower> = [shower]
  while all.size < count {
    start = shower.start.moved(rng.between(-30_000, 30_000), rng.between(-30_000, 30_000))
    drawn = Shower { ..draw_storm(edit rng, rng.between(200, 500), 3000, 16_000), start }
    other = if rng.below(3) == 0 {
      Shower { ..drawn, radius: shower.radius, peak: shower.peak }
    } else {
      drawn
    }

    if all.all(one => are_separate(one, other)) { all.push(other) }
  }

  all
}

// Draws nine showers on one course that are each too faint to match. One will reach the post.
pub fn draw_drizzle(edit rng: Rng) -> List<Shower> {
  first = draw_storm(edit rng, rng.between(250, 500), 1900, 1900)
  List.filled_by(9, index => {
    (east, north) = ((index % 3 - 1) * 7000, (index / 3 - 1) * 7000)
    stray = if index == 4 { 0 } else { 1000 }
    start = first.start.moved(east + rng.between(-stray, stray), north + rng.between(-stray, stray))
    Shower { ..first, start, peak: 10 }
  })
}

// Draws a storm within 40 km of the post, on any course, that's separate from all of these.
pub fn draw_storm_apart(edit rng: Rng, others: [Shower]) -> Shower {
  loop {
    start = post.moved(rng.between(-40_000, 40_000), rng.between(-40_000, 40_000))
    storm = Shower { ..draw_storm(edit rng, rng.between(200, 500)), start }
    if others.all(one => are_separate(one, storm)) { return storm }
  }
}

fn are_separate(a: Shower, b: Shower) -> Bool {
  every turn in 0..7 {
    a.center(noon - 5m * turn).distance_to(b.center(noon - 5m * turn)) >= a.radius + b.radius + 5000
  }
}

// Draws echoes within 15 km of the post. One in four is a hilltop, and half of them flicker.
pub fn draw_echoes(edit rng: Rng) -> List<Echo> {
  List.filled_by(rng.between(3, 12), _ => Echo {
    at: post.moved(rng.between(-15_000, 15_000), rng.between(-15_000, 15_000)),
    rates: List.filled_by(
      if rng.chance(0.5) { 7 } else { 1 },
      _ => grid.Rate(rng.between(20, 300)),
    ),
    side: if rng.chance(0.25) { rng.between(2, 3) } else { 1 },
  })
}

// Draws the same, but each echo is missing from about three grids in ten.
pub fn draw_blinking_echoes(edit rng: Rng) -> List<Echo> {
  draw_echoes(edit rng).map(echo => Echo {
    ..echo,
    rates: List.filled_by(7, _ => if rng.chance(0.7) { echo.rates[0] } else { 0 }),
  })
}

// Draws hilltops within 15 km of the post. Some of the cells around each come and go, either one by
// one or a whole side at a time.
pub fn draw_ragged_echoes(edit rng: Rng) -> List<Echo> {
  var echoes = List<Echo>()
  for _ in 0..rng.between(1, 6) {
    corner = post.moved(rng.between(-15_000, 15_000), rng.between(-15_000, 15_000))
    (side, strength) = (rng.between(2, 4), rng.between(20, 300))
    echoes.push(Echo { at: corner, rates: [grid.Rate(strength)], side })

    (is_by_sides, share) = (rng.chance(0.5), if rng.chance(0.5) { 0.3 } else { 1.0 })
    for edge in edges_of(side) {
      together = draw_flicker(edit rng, strength)
      for (column, row) in edge {
        rates = if is_by_sides { copy together } else { draw_flicker(edit rng, strength) }
        if rng.chance(share) {
          echoes.push(Echo { at: corner.moved(column * 1000, row * 1000), rates })
        }
      }
    }
  }

  echoes
}

// Returns the cells along each side of a square, counted from its southwestern cell.
fn edges_of(side: Int) -> List<List<(Int, Int)>> {
  [
    List.filled_by(side + 2, step => (-1, step - 1)),
    List.filled_by(side + 2, step => (side, step - 1)),
    List.filled_by(side, step => (step, -1)),
    List.filled_by(side, step => (step, side)),
  ]
}

fn draw_flicker(edit rng: Rng, strongest: Int) -> List<grid.Rate> {
  rate = grid.Rate(rng.between(2, strongest))
  List.filled_by(7, _ => if rng.chance(0.5) { rate } else { 0 })
}
