// The frames that the map loops through: the recent grids, and then the forecast.
import ./forecast
import ./geometry { Area }
import ./grid { Grid, Weather }
import ./radar { Outlook, Radar }

const forecast_step = 5m

// A slide carries its own source, so its picture and its marking can't disagree.
pub type Slide = observed(Frozen<Grid>) | predicted(Outlook, time: Moment)

pub fn Slide.time(self) -> Moment {
  match self {
    :observed(scan) => scan.time
    :predicted(_, time) => time
  }
}

pub fn Slide.weather_in(self, area: Area) -> Weather {
  match self {
    :observed(scan) => scan.weather_in(area)
    :predicted(outlook, time) => outlook.prediction.during(area, time, time)
  }
}

pub fn slides(recent: Radar, outlook: Outlook?) -> List<Slide> {
  claim if outlook is none {
    every slide in result { slide is :observed(_) }
  }

  var all = recent.scans.map(scan => Slide.observed(scan))
  if outlook is some(fresh) {
    for step in 1..=forecast.horizon / forecast_step {
      all.push(:predicted(fresh, fresh.prediction.scan.time + forecast_step * step))
    }
  }

  all
}

// Returns the position of the slide that's nearest to `time`, or of the newest grid if there's no
// time. The screen remembers a time and not a position, so a new grid doesn't make the loop jump.
pub fn position(all: [Slide], time: Moment?) -> Size? {
  wanted = time else return all.find_last_where(slide => slide is :observed(_))
  all.find_min_by(slide => (slide.time() - wanted).abs())
}

// Returns the time of the slide that's `count` after the one at `time`, going round at the ends.
pub fn step(all: [Slide], time: Moment?, count: Int) -> Moment? {
  all[((try position(all, time)) + count).floor_mod(all.size)].time()
}
