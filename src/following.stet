// Finds the storms that can be followed through the recent grids, with each one's motion and place.
import ./bodies { Survey }
import ./footage { Footage }
import ./motion { Motion }
import ./patches
import ./pictures { Pixel }
import ./tracks { Track }

// A storm whose motion was measured, and the pixels where it is now, or should be if it isn't
// seen in the newest picture.
pub data Followed { motion: Motion, pixels: List<Pixel>, is_seen: Bool }

// Those that are seen come first, so that no other storm takes their pixels. With none at all, the
// forecast falls back on the careful rule.
pub fn storms_in(recent: Footage) -> List<Followed> {
  storms = measure_all(recent).sorted_by(storm => not storm.is_seen)
  if storms.any(storm => storm.is_seen) { return storms }

  // A storm that went out of sight long ago doesn't lift the careful rule. So with none in view,
  // the latest pictures have to show some motion, if only that of rain that has died since.
  overall = motion.estimate(recent.whole_shots()) else return []
  if storms.size > 0 { return storms }
  [Followed { motion: overall, pixels: [], is_seen: false }]
}

// Rain can be too faint to follow a body at a time, and still be followed all together.
fn measure_all(recent: Footage) -> List<Followed> {
  surveys = recent.surveys
  var storms = List<Followed>(), drizzle = Track { bodies: surveys.map(_ => []) }
  for track in tracks.follow(surveys) {
    if measure(track, recent) is some(storm) {
      storms.push(storm)
      continue
    }

    for index, numbers in track.bodies {
      drizzle.bodies[index].append(numbers.filter(number => is_faint(surveys[index], number)))
    }
  }

  if measure_drizzle(drizzle, recent) is some(storm) { storms.push(storm) }
  storms
}

// A speck may be far from the rest of the drizzle, and on another course. So this only keeps the
// pixels that the motion brings from rain in the picture before.
fn measure_drizzle(drizzle: Track, recent: Footage) -> Followed? {
  found = try measure(drizzle, recent)
  if not found.is_seen { return found }

  (before, present) = (recent.surveys[recent.surveys.size - 2].picture, recent.present)
  raster = present.raster
  pixels = found.pixels.filter(pixel => {
    from = found.motion.origin(raster.center_of(pixel).area(), present.time - before.time)
    around = raster.pixel_at(from.center()).area().grown(1)
    not pictures.pixels_of(around).all(near => before.is_dry_at(near))
  })

  if pixels.is_empty() { none } else { Followed { ..found, pixels } }
}

fn is_faint(survey: Survey, number: Int) -> Bool {
  patches.is_faint(survey.picture, survey.bodies[number].pixels)
}

// Measures a storm as if it were the only rain. Returns none if that fails, or if it has died.
fn measure(track: Track, recent: Footage) -> Followed? {
  measured = try motion.estimate(recent.shots_of(track))
  (surveys, present) = (recent.surveys, recent.present)
  seen = List.filled_by(surveys.size, index => {
    track.bodies[index].flat_map(number => surveys[index].bodies[number].pixels)
  })

  newest = seen[seen.size - 1]
  if newest.size > 0 {
    return Followed { motion: measured, pixels: newest, is_seen: true }
  }

  // It may be under an echo or out of the radar's sight, so the fullest view of it is moved on.
  fullest = seen.find_max_by(pixels => pixels.size) else panic("there's a picture")
  (raster, elapsed) = (present.raster, present.time - surveys[fullest].picture.time)
  pixels = seen[fullest].map(pixel => {
    (east, north) = motion.travel(measured.velocity_at(raster.center_of(pixel)), elapsed)
    raster.pixel_at(raster.center_of(pixel).moved(east, north))
  })

  if pixels.all(pixel => present.is_dry_at(pixel)) { return none }
  Followed {
    motion: measured,
    pixels: pixels.map(pixel => raster.nearest_inside(pixel)),
    is_seen: false,
  }
}
