// The recent grids and their forecast. The forecast can only be reached through an `Outlook`, and
// there's no Outlook while the newest grid is too old.
import ./courses { Courses }
import ./echoes { Echoes }
import ./forecast { Forecast }
import ./geometry { Area, Point }
import ./grid { Grid, Weather }
import ./patches
import ./speeds { Velocity }

// The loop goes this far back from the newest grid.
pub const history_length = 30m

// The most that --stale-after allows. The forecast has nothing to say about an older grid.
pub const max_stale_minutes = 60

// A grid takes a few minutes to come, so it has just arrived until it's this old.
const arrival_time = 5m

// `scans` runs from oldest to newest.
pub type Radar { pub readonly scans: List<Frozen<Grid>>, prediction: Frozen<Forecast>? }
  claim (@prediction is none) == @scans.is_empty()
  // It's the grid itself, and not a copy with the echoes taken out, which has the same time.
  claim if @prediction is some(made) { made.scan == @scans[@scans.size - 1] }
  claim if @prediction is some(made) and made.echoes.is_confirmed {
    made.echoes.stay_put_in(@scans)
  }
  claim every scan in @scans { scan.time <= @scans[@scans.size - 1].time }

pub fn Radar.empty() -> Radar { Radar { scans: [], prediction: none } }

// Motion is only measured in rain that's near enough to reach `town` within the forecast.
pub fn Radar.new(take scans: List<Frozen<Grid>>, town: Area) -> Radar {
  require every i in 1..scans.size { scans[i - 1].time < scans[i].time }
  claim result.scans == old scans

  newest = scans.last() else return Radar.empty()
  still = Echoes.find(scans)
  region = town.grown(patches.max_travel(forecast.horizon))
  measured = Courses.find(scans, still, region)
  prediction = Frozen.of(Forecast.new(newest, measured, still))
  Radar { scans, prediction }
}

pub fn Radar.newest_time(self) -> Moment? { @scans.last()?.time }

// A forecast that's fresh enough to show at `now`.
pub type Outlook { pub readonly prediction: Frozen<Forecast>, pub readonly now: Moment }

// A grid from the future isn't trusted either, since then one of the clocks is wrong.
pub fn Radar.outlook(self, now: Moment, max_age: Duration) -> Outlook? {
  claim (result is not none) == (@newest_time() is some(time) and 0s <= now - time <= max_age)
  claim if result is some(fresh) {
    fresh.now == now and fresh.prediction.scan == @scans[@scans.size - 1]
  }

  claim if result is some(fresh) and fresh.prediction.echoes.is_confirmed {
    fresh.prediction.echoes.stay_put_in(@scans)
  }

  prediction = try @prediction
  age = now - prediction.scan.time
  if age < 0s or age > max_age { none } else { Outlook { prediction, now } }
}

// Returns the worst weather in the area between two times, which are counted from now.
pub fn Outlook.weather(self, area: Area, start: Duration, end: Duration) -> Weather {
  spec forecast_weather = @prediction.during(area, @now + start, @now + end)
  claim if result == :dry { forecast_weather == :dry }
  claim if start >= 1m or forecast_weather != :dry { result == forecast_weather }

  expected = @prediction.during(area, @now + start, @now + end)

  // The forecast doesn't get to call this minute dry where a grid that has just arrived has rain.
  is_present = start < 1m and @now - @prediction.scan.time < arrival_time
  if is_present and expected == :dry { @prediction.scan.weather_in(area) } else { expected }
}

pub fn Outlook.velocity_at(self, point: Point) -> Velocity? {
  (try @prediction.courses()).velocity_at(point)
}
