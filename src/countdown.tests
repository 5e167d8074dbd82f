import ./radar { Radar }
import ./samples { Shower, at, eastbound, everywhere, noon, small_scans }
import ./skies { fresh_outlook }

fn timeline(minutes: List<Weather>) -> Timeline { Timeline { minutes } }

test "a countdown counts to the first change, or to the end of what's known" {
  expect timeline([:dry, :dry, :light, :dry]).countdown() == :rain_in(2)
  expect timeline([:light, :heavy, :dry]).countdown() == :dry_in(2)
  expect timeline([:dry, :dry]).countdown() == :dry_for(2)
  expect timeline([:moderate]).countdown() == :rain_for(1)
  expect timeline([:unknown, :dry]).countdown() == :not_known
}

test "a countdown doesn't count across a gap in coverage" {
  gap = timeline([:dry, :unknown, :dry, :light, :heavy, :dry])
  expect gap.countdown() == :dry_for(1)
  expect gap.first_rain() == Spell { start: 3, end: 5, weather: :heavy }
  expect timeline([:heavy, :unknown, :dry]).countdown() == :rain_for(1)
}

test "a place counts down to a shower as the clock runs, and then to its end" {
  scans = Radar.new(small_scans([eastbound]), everywhere)
  countdowns = [0m, 5m, 15m, 30m].map(age => {
    outlook = scans.outlook(noon + age, 30m) else panic("it's fresh")
    Timeline.at(outlook, at(40_750, 30_500)).countdown()
  })

  expect countdowns == [:rain_in(21), :rain_in(16), :rain_in(6), :dry_in(12)]
}

test "it isn't dry now under the tail of a shower that the newest grid still shows" {
  // The place is 100 m inside the last wet cell, which the forecast has moved on by 375 m.
  shower = Shower { start: at(53_500, 50_500), east: 500, north: 0 }
  expect Timeline.at(fresh_outlook([shower], []), at(49_100, 50_500)).countdown() == :dry_in(1)
}
