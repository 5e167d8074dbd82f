import ./countdown { Timeline }
import ./grid { Weather }
import ./samples { at }
import ./trip { Part, Stretch }
import ./wording

test "a rider is only told to wait for a trip that's dry or drier" {
  given = each(Advice.all)
  expect answer(given).0.lower_ascii().contains("yes") == (given is :dry_later | :drier_later)
}

// Returns the line of a route with this weather in each 100 m, and of a place with it each minute.
fn lines_for(weather: List<Weather>) -> (Text, Text) {
  stretches = List.filled_by(weather.size, index => {
    (start, end) = (100 * index, 100 * index + 100)
    part = Part { from: at(start, 0), to: at(end, 0), start, end }
    Stretch {
      stage: :way_out,
      part,
      reached: 1s * index,
      left: 1s * (index + 1),
      meters: 100,
      weather: weather[index],
      is_known: weather[index] != :unknown,
    }
  })

  (verdict(Trip { stretches }, town.example()), wording.summary(Timeline { minutes: weather }))
}

test "before the first rain, unknown weather never reads the same as dry weather" {
  weather = List.filled_by(4, _ => each(Weather.all))
  before_rain = weather[..weather.find_where(one => one.is_wet) else weather.size]
  if not before_rain.has(:unknown) { return }

  doubted = lines_for(weather)
  cleared = lines_for(weather.map(one => if one == :unknown { Weather.dry } else { one }))
  expect doubted.0 != cleared.0 and doubted.1 != cleared.1
}
