import ./countdown { Timeline }
import ./grid { Weather }
import ./samples { at }
import ./trip { Part, Stage, Stretch }

test "a rider is only told to wait for a trip that's dry or drier" {
  given = each(Advice.all)
  expect answer(given).0.lower_ascii().contains("yes") == (given is :dry_later | :drier_later)
}

// Returns the line of a route with this weather in each 100 m, and of a place with it each minute.
fn lines_for(weather: List<Weather>, stages: [Stage]) -> (Text, Text) {
  stretches = List.filled_by(weather.size, index => {
    (start, end) = (100 * index, 100 * index + 100)
    part = Part { from: at(start, 0), to: at(end, 0), start, end }
    Stretch {
      stage: stages[index],
      part,
      reached: 1s * index,
      left: 1s * (index + 1),
      meters: 100,
      weather: weather[index],
      is_known: weather[index] != :unknown,
    }
  })

  (verdict(Trip { stretches }, town.example()), wording.summary(Timeline { minutes: weather }))
}

test "before the first rain, unknown weather never reads the same as dry weather" {
  weather = List.filled_by(4, _ => each(Weather.all))
  before_rain = weather[..weather.find_where(one => one.is_wet) else weather.size]
  if not before_rain.has(:unknown) { return }

  stages: [Stage; 4] = if each(false, true) {
    [:way_out, :stop, :stop, :way_back]
  } else {
    [:way_out; 4]
  }

  doubted = lines_for(weather, stages)
  cleared = lines_for(weather.map(one => if one == :unknown { Weather.dry } else { one }), stages)
  expect doubted.0 != cleared.0 and doubted.1 != cleared.1
}

test "the stop and the way back have their own words" {
  (marks, words) = each(
    ("....", "dry all the way"),
    ("l.ll", "rain at start, Brickfields"),
    ("?...", "unknown at start, Brickfields"),
    (".l.l", "rain at the stop"),
    (".?.?", "unknown at the stop"),
    ("..l?", "rain on way back, km 0.3"),
    ("...?", "unknown on way back, km 0.4"),
    ("?l..", "unknown, then rain at the stop"),
    (".?l.", "unknown, then rain on way back"),
    ("..?l", "unknown, then rain on way back"),
  )
  expect lines_for(samples.weather_of(marks), [:way_out, :stop, :way_back, :way_back]).0 == words
}
