import vectors { vec2 }
import zone { Offset, Zone }
import ./grid { Weather }
import ./leaving { Origin }
import ./radar { Radar }
import ./samples { at, noon }
import ./scene { Setup }
import ./trip { Part, Stage }

test "times are rounded toward now" {
  expect [-72h, -150m, -119s, -59s, 5m].map(offset => relative(offset))
    == ["3 days ago", "2 hours ago", "1 min ago", "now", "in 5 min"]
}

test "movement is named for where the rain is going" {
  expect movement(vec2(500.0, 0.0)) == "rain moving E at 30 km/h"
  expect movement(vec2(-300.0, -400.0)) == "rain moving SW at 30 km/h"
  expect movement(vec2(10.0, 250.0)) == "rain moving N at 15 km/h"
  expect movement(vec2(10.0, 0.0)) == "rain barely moving"
}

// Each mark is a minute.
fn words_for(marks: Str) -> Text {
  timeline = Timeline { minutes: samples.weather_of(marks) }
  (number, meaning) = headline(timeline.countdown())
  "{summary(timeline)} | {number} {meaning} | {details(timeline).join(" | ")}"
}

test "each kind of countdown is put into words" {
  expect words_for("..lH.") == "rain in 2 min | 2 MIN UNTIL RAIN | dry now | then 2 min heavy"
  expect words_for("lm...?")
    == "wet for 2 min | 2 MIN UNTIL DRY | raining, up to moderate | then 3+ min dry"
  expect words_for("...") == "dry for 3+ min | 3 MIN DRY, AT LEAST | dry now | then not known"
  expect words_for("l?.")
    == "wet for 1+ min | 1 MIN OF RAIN, AT LEAST | raining, up to light | then not known"
}

test "unknown minutes are never worded as dry" {
  expect words_for("..??l") == "rain in 2-4 min | 2 MIN DRY, AT LEAST | dry now | rain within 4 min"
  expect words_for("??l")
    == "rain in 0-2 min | ? NOT KNOWN | the radar can't tell | rain within 2 min"
  expect words_for("?....") == "not known | ? NOT KNOWN | the radar can't tell | "
}

test "a rider is only told to wait for a trip that's dry or drier" {
  given = each(Advice.all)
  expect answer(given).lower_ascii().contains("yes") == (given is :dry_later | :drier_later)
}

// Returns the line of a route with this weather in each 100 m, and of a place with it each minute.
fn lines_for(weather: List<Weather>, stages: [Stage]) -> (Text, Text) {
  stretches = List.filled_by(weather.size, index => {
    (start, end) = (100 * index, 100 * index + 100)
    part = Part { from: at(start, 0), to: at(end, 0), start, end }
    Stretch {
      stage: stages[index],
      part,
      reached: 1s * index,
      left: 1s * (index + 1),
      meters: 100,
      weather: weather[index],
      is_known: weather[index] != :unknown,
    }
  })

  (verdict(Trip { stretches }, town.example()), summary(Timeline { minutes: weather }))
}

test "before the first rain, unknown weather never reads the same as dry weather" {
  weather = List.filled_by(4, _ => each(Weather.all))
  before_rain = weather[..weather.find_where(one => one.is_wet) else weather.size]
  if not before_rain.has(:unknown) { return }

  stages: [Stage; 4] = if each(false, true) {
    [:way_out, :stop, :stop, :way_back]
  } else {
    [:way_out; 4]
  }

  doubted = lines_for(weather, stages)
  cleared = lines_for(weather.map(one => if one == :unknown { Weather.dry } else { one }), stages)
  expect doubted.0 != cleared.0 and doubted.1 != cleared.1
}

test "the stop and the way back have their own words" {
  (marks, words) = each(
    ("....", "dry all the way"),
    ("l.ll", "rain at start, Brickfields"),
    ("?...", "unknown at start, Brickfields"),
    (".l.l", "rain at the stop"),
    (".?.?", "unknown at the stop"),
    ("..l?", "rain on way back, km 0.3"),
    ("...?", "unknown on way back, km 0.4"),
    ("?l..", "unknown, then rain at the stop"),
    (".?l.", "unknown, then rain on way back"),
    ("..?l", "unknown, then rain on way back"),
  )
  expect lines_for(samples.weather_of(marks), [:way_out, :stop, :way_back, :way_back]).0 == words
}

// Returns the words at 14:05 UTC. Each mark is a departure, and the last is repeated up to
// minute 30.
fn offer_for(marks: Str, origin: Origin = :now, local: Zone = Zone.new_utc()) -> Text {
  minutes = samples.weather_of(marks + marks.last_bytes(1).repeat(31 - marks.size))
  window = leaving.dry_window(Timeline { minutes }).map(dry => Window { ..dry, origin })
  (setup, recent) = (Setup { town: town.example(), zone: local, max_age: 15m }, Radar.empty())
  departure(window, Scene { setup, radar: recent, now: noon + 125m })
}

test "the dry departures that begin now are offered, however few" {
  expect offer_for("..l") == "dry if you leave within 1 min"
  expect offer_for("..?") == "dry if you leave within 1+ min"
  expect offer_for(each(".llll.", ".?")) == "dry if you leave now"
  expect offer_for(".") == "dry if you leave within 30+ min"
  expect offer_for(".".repeat(30) + "l") == "dry if you leave within 29 min"
}

test "later dry departures are only offered from three in a row" {
  expect offer_for("lll..llll...llllllll.") == "dry if you leave in 9-11 min"
  expect offer_for("lll..llll...?lllllll.") == "dry if you leave in 9-11+ min"
  expect offer_for("?.") == "dry if you leave in 1-30+ min"
  expect offer_for("l".repeat(28) + ".") == "dry if you leave in 28-30+ min"
  expect offer_for(each("l".repeat(29) + ".", "l..?..l", "l", "?")) == "no dry start found"
}

fn clock_offer_for(marks: Str) -> Text { offer_for(marks, :clock_minute) }

test "departures can be given by the clock" {
  expect clock_offer_for("lll..llll...llllllll.") == "dry if you leave 14:14-14:16"
  expect clock_offer_for("lll..llll...?lllllll.") == "dry if you leave 14:14-14:16+"
  expect clock_offer_for("..l") == "dry if you leave by 14:06"
  expect clock_offer_for(each(".llll.", ".?")) == "dry if you leave now"
  expect clock_offer_for(".") == "dry if you leave by 14:35+"
  expect clock_offer_for("l".repeat(29) + ".") == "no dry start found"
}

test "each time to leave is what the clock will show then, even if it's put forward meanwhile" {
  (winter, summer) = (Offset { seconds: 0, name: "W" }, Offset { seconds: 3600, name: "S" })
  local = Zone.from_changes(winter, [(noon + 135m, summer)])
  expect offer_for("lllllllll...l", :clock_minute, local) == "dry if you leave 14:14-15:16"
}
