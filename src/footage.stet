// The recent grids as pictures, in each of the versions that following a storm takes.
import ./bodies { Survey }
import ./echoes { Echoes }
import ./geometry { Area }
import ./grid { Grid }
import ./motion { Shot }
import ./patches
import ./pictures { Picture, Raster }
import ./shapes { Blur }
import ./tracks { Track }

// There's a survey and a blur of each grid, from oldest to newest.
//
// - `surveys` have nothing that could be an echo. Tracks are made from them, and patches matched.
// - `blurs` have only lost the still echoes. Taking out the suspects too can leave mere scraps of a
//   slow shower, so shapes are fitted to these.
// - `present` is the newest grid with nothing taken out, since all of its rain has to get a course.
pub type Footage {
  pub readonly surveys: List<Survey>,
  blurs: List<Blur>,
  pub readonly present: Picture,
} where surveys.size == blurs.size

// Returns none if there's no grid, or if the region is outside the newest one.
pub fn Footage.of(scans: [Frozen<Grid>], still: Echoes, region: Area) -> Footage? {
  newest = try scans.last()
  raster = try Raster.over(newest.value, region)
  surveys =
    scans.map(scan => Survey.of(Picture.of(still.suspects_removed_from(scan).value, raster)))
  blurs = scans.map(scan => Blur.of(Picture.of(still.removed_from(scan).value, raster)))
  Footage { surveys, blurs, present: Picture.of(newest.value, raster) }
}

// Returns shots of one storm as if it were the only rain. They end with the last that has any of
// it, since later ones would crowd out those that show its motion.
pub fn Footage.shots_of(self, track: Track) -> List<Shot> {
  last_seen = track.bodies.find_last_where(numbers => numbers.size > 0) else return []
  List.filled_by(last_seen + 1, index => Shot {
    storm: @surveys[index].alone(track.bodies[index], patches.margin),
    sky: @blurs[index],
  })
}

// Returns a shot of every grid, with all of its rain taken for one storm.
pub fn Footage.whole_shots(self) -> List<Shot> {
  List.filled_by(@surveys.size, index => Shot {
    storm: @surveys[index].picture,
    sky: @blurs[index],
  })
}
