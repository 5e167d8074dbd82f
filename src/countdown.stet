// Counts the minutes until the weather changes at one place.
import ./geometry { Point }
import ./grid { Weather }
import ./radar { Outlook }

const minutes_ahead = 60

// The cases that end in `for` are lower bounds, because the forecast can't see what comes next.
pub type Countdown = rain_in(Size) | dry_in(Size) | dry_for(Size) | rain_for(Size) | not_known

// A run of minutes that are all dry, all wet or all unknown, with the worst weather among them.
pub data Spell { start: Size, end: Size, weather: Weather }

// The worst weather at a place in each minute from now.
pub data Timeline { minutes: List<Weather> }

pub fn Timeline.at(outlook: Outlook, point: Point) -> Timeline {
  claim result.minutes.size == 60
  claim every minute, weather in result.minutes {
    weather == outlook.weather(point.area(), 1m * minute, 1m * (minute + 1))
  }

  var minutes = List<Weather>()
  for minute in 0..minutes_ahead {
    minutes.push(outlook.weather(point.area(), 1m * minute, 1m * (minute + 1)))
  }

  Timeline { minutes }
}

pub fn Timeline.weather(self, minute: Int) -> Weather { @minutes.get(minute) else :unknown }

fn is_same_kind(a: Weather, b: Weather) -> Bool { a == b or (a.is_wet and b.is_wet) }

pub fn Timeline.spell_from(self, start: Size) -> Spell {
  claim result.start == start and is_same_kind(result.weather, @weather(start))
  claim every minute in start..result.end { is_same_kind(@weather(minute), result.weather) }
  claim result.end >= @minutes.size or not is_same_kind(@weather(result.end), result.weather)

  var end = start, worst = @weather(start)
  while end < @minutes.size and is_same_kind(@minutes[end], worst) {
    worst = grid.worse(worst, @minutes[end])
    end += 1
  }

  Spell { start, end, weather: worst }
}

// Returns the first rain, even if there are unknown minutes before it.
pub fn Timeline.first_rain(self) -> Spell? {
  @spell_from(try @minutes.find_where(weather => weather.is_wet))
}

pub fn Timeline.countdown(self) -> Countdown {
  claim match result {
    :rain_in(count) => is_dry_for(self, count) and @weather(count).is_wet
    :dry_for(count) => is_dry_for(self, count) and @weather(count) == :unknown
    :dry_in(count) => is_wet_for(self, count) and @weather(count) == :dry
    :rain_for(count) => is_wet_for(self, count) and @weather(count) == :unknown
    :not_known => @weather(0) == :unknown
  }

  present = @spell_from(0)
  is_end_known = @weather(present.end) != :unknown
  match present.weather {
    :unknown => :not_known
    :dry => if is_end_known { :rain_in(present.end) } else { :dry_for(present.end) }
    :light | :moderate | :heavy => {
      if is_end_known { :dry_in(present.end) } else { :rain_for(present.end) }
    }
  }
}

spec fn is_dry_for(timeline: Timeline, count: Int) -> Bool {
  count > 0 and every minute in 0..count { timeline.weather(minute) == :dry }
}

spec fn is_wet_for(timeline: Timeline, count: Int) -> Bool {
  count > 0 and every minute in 0..count { timeline.weather(minute).is_wet }
}
