// Predicts the weather by carrying the newest grid along with the rain's motion. Storms don't grow
// or fade in it.
import ./dry_cells { DryCells }
import ./echoes { Echoes }
import ./geometry { Area }
import ./grid { Grid, Weather, is_seen_dry }
import ./motion { Motion }
import ./patches

// Nothing is predicted for longer than this after the newest grid.
pub const horizon = 60m

// Rain whose motion isn't known is expected to stay where it is for this long.
const linger_time = 15m

type Method = follow(Motion) | assume_any_direction(DryCells)

// `standing` has just the still echoes. They stay where they are, but are carried along with the
// rest of `scan` too, since any of them could be hiding real rain.
pub type Forecast { pub readonly scan: Frozen<Grid>, method: Method, standing: Grid? }

pub fn Forecast.new(take scan: Frozen<Grid>, take measured: Motion?, still: Echoes) -> Forecast {
  claim result.scan == old scan

  method: Method = match take measured {
    some(found) => :follow(found)
    none if still.is_confirmed => :assume_any_direction(DryCells.of(still.removed_from(scan).value))
    none => :assume_any_direction(DryCells.of(scan.value))
  }

  standing = still.alone_in(scan.value)
  Forecast { scan, method, standing }
}

pub fn Forecast.motion(self) -> read Motion? {
  if @method is :follow(measured) { measured } else { none }
}

pub fn Forecast.end(self) -> Moment { @scan.time + horizon }

// Returns the part of the newest grid whose weather is taken to pass over `area` between two times.
// They should be no more than a minute or so apart, since the path between them is a box.
pub fn Forecast.source(self, area: Area, start: Moment, end: Moment) -> Area {
  match @method {
    :follow(measured) => {
      measured.origin(area, start - @scan.time).joined(measured.origin(area, end - @scan.time))
    }
    :assume_any_direction(_) => area
  }
}

// Returns the worst weather that's expected anywhere in the area, between two times.
pub fn Forecast.during(self, area: Area, start: Moment, end: Moment) -> Weather {
  // Dry is only said of ground that the radar sees, under air that it has seen to be dry.
  claim if result == :dry { @scan.covers(area) }
  claim if result == :dry { is_seen_dry(@scan.value, @source(area, start, end)) }
  claim if result != :unknown { @scan.time <= start <= end <= @scan.time + 60m }

  if not (@scan.time <= start <= end <= @end()) { return :unknown }
  grid.worse(@carried(area, start, end), @standing?.weather_in(area) else :dry)
}

fn Forecast.carried(self, area: Area, start: Moment, end: Moment) -> Weather {
  weather = @scan.weather_in(@source(area, start, end))
  if weather == :dry and not @scan.covers(area) { return :unknown }

  lead = end - @scan.time
  is_trusted = match @method {
    :follow(_) => true
    :assume_any_direction(_) if weather != :dry => lead <= linger_time
    :assume_any_direction(dry) => dry.fill(@scan.value, area.grown(patches.max_travel(lead)))
  }

  if is_trusted { weather } else { :unknown }
}
