// Predicts the weather by carrying the newest grid along with each storm's motion. Storms don't
// grow or fade in it.
import ./courses { Courses }
import ./dry_cells { DryCells }
import ./echoes { Echoes }
import ./geometry { Area }
import ./grid { Grid, Weather, is_seen_dry }
import ./patches

// Nothing is predicted for longer than this after the newest grid.
pub const horizon = 60m

// Rain whose motion isn't known is expected to stay where it is for this long.
const linger_time = 15m

type Method = follow(Courses) | assume_any_direction(DryCells)

// `standing` has just the still echoes. They stay where they are, but are carried along with the
// rest of `scan` too, since any of them could be hiding real rain.
// Only proofs keep `echoes`.
pub type Forecast {
  pub readonly scan: Frozen<Grid>,
  pub readonly echoes: ProofOnly<Echoes>,
  method: Method,
  standing: Grid?,
  is_confirmed: Bool,
}
  claim @is_confirmed == @echoes.is_confirmed
  claim if @method is :assume_any_direction(dry) {
    dry.made_from == @scan.value
      or (@echoes.is_confirmed and @echoes.account_for(dry.made_from, @scan.value))
  }
  claim if @method is :follow(measured) { measured.scan == @scan }

pub fn Forecast.new(take scan: Frozen<Grid>, take measured: Courses?, still: Echoes) -> Forecast {
  proved require if measured is some(found) { found.scan == scan }
  claim result.scan == old scan and identical(result.echoes, still)
  claim (result.courses() is none) == (old measured is none)

  method: Method = match take measured {
    some(found) => :follow(found)
    none if still.is_confirmed => :assume_any_direction(DryCells.of(still.removed_from(scan).value))
    none => :assume_any_direction(DryCells.of(scan.value))
  }

  standing = still.alone_in(scan.value)
  Forecast { scan, echoes: proof_only(still), method, standing, is_confirmed: still.is_confirmed }
}

pub fn Forecast.courses(self) -> read Courses? {
  if @method is :follow(measured) { measured } else { none }
}

pub fn Forecast.end(self) -> Moment { @scan.time + horizon }

// Returns the worst weather that's expected anywhere in the area, between two times.
pub fn Forecast.during(self, area: Area, start: Moment, end: Moment) -> Weather {
  // Dry is only said of ground that the radar sees, under air that it has seen to be dry.
  claim if result == :dry { @scan.covers(area) and @is_in_view(area, start, end) }
  claim if result == :dry and @courses() is none { is_seen_dry(@scan.value, area) }
  claim if result == :dry and @courses() is some(measured) {
    measured.weather(area, start - @scan.time, end - @scan.time) == :dry
  }

  claim if @scan.time <= start <= end <= @scan.time + 60m and @courses() is some(measured) {
    result.is_wet or not measured.weather(area, start - @scan.time, end - @scan.time).is_wet
  }

  claim if result != :unknown { @scan.time <= start <= end <= @scan.time + 60m }

  // With no motion, nothing that could get there at 90 km/h is wet or unseen, still echoes aside.
  claim if result == :dry and @courses() is none { @is_clear_around(area, end - @scan.time) }

  // Rain that isn't moving is only expected for over 15 minutes once echoes have stood that long.
  claim if result.is_wet and @courses() is none and end - @scan.time > 15m { @echoes.is_confirmed }

  if not (@scan.time <= start <= end <= @end()) { return :unknown }
  grid.worse(@carried(area, start, end), @left_standing(area, end))
}

// Until echoes are confirmed they may be slow rain, so they're only expected to linger.
fn Forecast.left_standing(self, area: Area, end: Moment) -> Weather {
  weather = @standing?.weather_in(area) else :dry
  if weather == :dry or @is_confirmed or end - @scan.time <= linger_time {
    weather
  } else {
    :unknown
  }
}

fn Forecast.carried(self, area: Area, start: Moment, end: Moment) -> Weather {
  claim if result == :dry and @courses() is none { @is_clear_around(area, end - @scan.time) }

  lead = end - @scan.time
  weather = match @method {
    :follow(measured) => measured.weather(area, start - @scan.time, lead)
    :assume_any_direction(_) => @scan.weather_in(area)
  }

  if weather == :dry and not @scan.covers(area) { return :unknown }
  is_trusted = match @method {
    :follow(_) => true
    :assume_any_direction(_) if weather != :dry => lead <= linger_time
    :assume_any_direction(dry) => {
      reach = patches.max_travel(lead)

      // The fastest rain that's looked for is no slower than the rule's 90 km/h.
      prove reach >= lead.ms() / 40
      dry.fill(@scan.value, area.grown(reach))
    }
  }

  if is_trusted { weather } else { :unknown }
}

// Rain outranks unknown weather, so `during` may say light where unseen rain could be heavy.
pub fn Forecast.sees(self, area: Area, start: Moment, end: Moment) -> Bool {
  claim if result { @is_in_view(area, start, end) }

  @scan.covers(area) and match @method {
    :follow(measured) => measured.sees_sources(area, start - @scan.time, end - @scan.time)
    :assume_any_direction(_) => true
  }
}

// Whether the radar measured the area, and the ground that its weather comes from on every course.
pub spec fn Forecast.is_in_view(self, area: Area, start: Moment, end: Moment) -> Bool {
  grid.is_seen(@scan.value, area)
    and if @method is :follow(measured) {
      measured.has_seen_sources(area, start - @scan.time, end - @scan.time)
    } else {
      true
    }
}

// Whether the newest grid is dry, or has a confirmed echo, wherever rain could come to the area
// from in this time. At 90 km/h, a meter takes 40 ms.
pub spec fn Forecast.is_clear_around(self, area: Area, lead: Duration) -> Bool {
  reach = lead.ms() / 40
  scan = @scan.value
  every row in scan.row_of(area.south - reach)..=scan.row_of(area.north + reach) {
    every column in scan.column_of(area.west - reach)..=scan.column_of(area.east + reach) {
      grid.is_dry_cell(scan, column, row)
        or (@echoes.is_confirmed and @echoes.has_cell(scan, column, row))
    }
  }
}
