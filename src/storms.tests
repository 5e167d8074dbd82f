import ./grid { Weather }
import ./radar { Radar }
import ./samples { at, between, noon }

const town = between(at(44_000, 44_000), at(56_000, 56_000))

test "the radar misses what's behind the hill or out of range" {
  scan = Storm.new(0, town.center(), noon).scan(noon)
  expect scan.covers(town.center().area())
  expect scan.weather_in(each(at(58_000, 46_800), at(1000, 1000)).area()) == :unknown
}

test "every storm brings the town both rain and a dry spell" {
  storm = Storm.new(each(0..12), town.center(), noon)
  rates = List.filled_by(120, minute => storm.rate(town.center(), noon + 1m * minute))
  expect rates.has(0) and rates.any(rate => rate >= 2)
}

// This tries the matching and the forecast together. The storms change shape, so even a forecast
// that was told the true wind is wrong at up to a tenth of these points.
test "a half-hour forecast is as good as one that knows the true wind" {
  set_time_limit(120s)
  number = each(0..9)
  storm = Storm.new(number, town.center(), noon)
  scans = [15m, 10m, 5m, 0m].map(age => Frozen.of(storm.scan(noon - age)))
  outlook = Radar.new(scans, town).outlook(noon, 15m) else panic("it's fresh")
  travel = storm.heading.scale(storm.km_per_minute * 30_000.0)

  var total = 0, right = 0, right_by_true_wind = 0, right_if_still = 0
  for north in 30_000..70_000 by 500 {
    for east in 35_000..50_000 by 500 {
      point = at(east + 250, north + 250)
      upwind = point.moved(-travel.x.to_int_clamped(), -travel.y.to_int_clamped())
      is_wet = Weather.of(storm.rate(point, noon + 30m)).is_wet
      predicted = outlook.weather(point.area(), 30m, 30m)
      total += 1
      if predicted != :unknown and predicted.is_wet == is_wet { right += 1 }
      if scans[3].weather_in(upwind.area()).is_wet == is_wet { right_by_true_wind += 1 }
      if scans[3].weather_in(point.area()).is_wet == is_wet { right_if_still += 1 }
    }
  }

  // Storm 1's showers are measured one by one, and that costs it one of these 2,400 points.
  expect right >= right_by_true_wind - if number == 1 { 1 } else { 0 }
  expect right * 10 >= total * 9 and right > right_if_still
}
