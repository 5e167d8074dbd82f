// Tests of the line that says when to leave, which routes_panel.stet draws.
import zone { Offset, Zone }
import ./samples { Shower, at, near_shower, noon, northbound, wide_scans }
import ./screens { Display, Strip, down, has_prediction, is_about, market, right, strip_on, up }

// ---- In minutes

test "the chosen route says how long leaving stays dry" {
  var display = Display.example(wide_scans([northbound]))
  expect is_about(strip_on(display.press(), :leave).words, "dry if you leave within N min", 10)

  // The road to the hospital leads away from the shower, which gets to the post in 19 minutes.
  expect is_about(strip_on(display.press(down), :leave).words, "dry if you leave within N min", 18)
}

test "the chosen route says when leaving will be dry again, if the forecast goes that far" {
  var display = Display.example(wide_scans([near_shower])).with_stop(15)
  screen = display.press()
  expect any tenths in 14..=24 {
    market(screen)[1..] == ["rain at km {tenths / 10}.{tenths % 10}, Old Town", "no, about as wet"]
  }

  expect is_about(strip_on(screen, :leave).words, "dry if you leave in N-30+ min", 19)

  Strip { marks, words } = strip_on(display.press("r"), :leave)
  wet = marks.trim_chars("?")
  expect marks.size == 31 and marks.starts_with(wet) and 16 <= wet.size <= 22
  expect wet.trim_chars(ascii_set("/X#")) == "" and words == "no dry start found"
}

test "under a clear sky, the dry departures end in unknown ones" {
  var display = Display.example(wide_scans([]))
  for (key, minutes) in [("", 22), ("r", 10)] {
    screen = display.press(key)
    expect market(screen)[1..] == ["dry all the way", "no need, dry either time"]

    Strip { marks, words } = strip_on(screen, :leave)
    expect is_about(words, "dry if you leave within N+ min", minutes) and marks.ends_with("?")
  }
}

test "each departure's mark is the trip that a rider gets by waiting that long" {
  var display = Display.example(wide_scans([northbound]))
  display.setup.max_age = 60m
  for mark in strip_on(display.press(each("", "r")), :leave).marks.chars {
    now = market(display.press())[1]
    expect (mark == '─') == (now == "dry all the way")
    expect (mark is '/' | 'X' | '#') == now.contains("rain")
    _ = display.wait(1m)
  }
}

// ---- By the clock

const five_past_two = noon + 125m

test "t switches the line that says when to leave between minutes and the clock" {
  var display = Display.example(wide_scans([northbound]), five_past_two, age: 0s)
  before = display.press()
  expect strip_on(before, :leave).words == "dry if you leave within 11 min"
  expect strip_on(display.press("t"), :leave).words == "dry if you leave by 14:16"
  expect strip_on(display.press("r"), :leave).words == "no dry start found"
  expect strip_on(display.press("r"), :leave).words == "dry if you leave by 14:16"
  expect strip_on(display.press(down), :leave).words.starts_with("dry if you leave by 14:2")
  expect display.press(up + "t") == before
}

test "a later window has two clock times, one way and there and back" {
  var display = Display.example(wide_scans([near_shower]), five_past_two, age: 0s)
  expect strip_on(display.press(each("", "r")), :leave).words == "dry if you leave in 20-30+ min"
  expect strip_on(display.press("t"), :leave).words == "dry if you leave 14:25-14:35+"
}

test "a gap between two showers has two clock times" {
  showers = [44_500, 26_500].map(east => Shower { ..near_shower, start: at(east, 50_500) })
  var display = Display.example(wide_scans(showers), five_past_two, age: 0s)
  expect strip_on(display.press(), :leave).words == "dry if you leave in 16-18 min"
  expect strip_on(display.press("t"), :leave).words == "dry if you leave 14:21-14:23"
}

test "the times to leave go past midnight with no date" {
  late = noon + 11h + 35m
  screen = Display.example(wide_scans([near_shower]), late, age: 0s).press("t")
  expect strip_on(screen, :leave).words == "dry if you leave 23:55-00:05+"
}

test "the times to leave are in the top line's zone" {
  var display = Display.example(wide_scans([near_shower]), five_past_two, age: 0s)
  display.setup.zone = Zone.from_changes(Offset { seconds: 3 * 3600, name: "EAT" }, [])
  screen = display.press("t")
  expect screen.starts_with("17:05 ")
    and strip_on(screen, :leave).words == "dry if you leave 17:25-17:35+"
}

test "the first time to leave doesn't slip back into the rain as the seconds go by" {
  var display = Display.example(wide_scans([near_shower]), five_past_two, age: 0s)
  _ = display.press("t")
  for _ in 0..59 {
    expect strip_on(display.wait(1s), :leave).words == "dry if you leave 14:25-14:35+"
  }

  expect strip_on(display.press("t"), :leave).words == "dry if you leave in 19-30+ min"
}

test "t shows nothing while the grid is too old, but holds for the next one" {
  var display = Display.example(wide_scans([near_shower]), five_past_two - 16m, age: 16m)
  stale = display.press()
  expect not has_prediction(stale) and display.press("t") == stale

  display.radar = Display.example(wide_scans([near_shower]), five_past_two, age: 0s).radar
  expect strip_on(display.press(), :leave).words == "dry if you leave 14:25-14:35+"
}

test "t changes nothing but the words on its line, and a second t brings them back" {
  var display = Display.example(wide_scans([northbound])).with_stop(shelter: true)
  before = display.press(each("", "r", "l", "z\t", down + "r", right))
  after = display.press("t")
  expect after.lines().size == before.lines().size
    and not strip_on(after, :leave).words.contains("min")
  for index, line in after.lines() {
    if not line.starts_with("    leave ") { expect line == before.lines()[index] }
  }

  expect strip_on(after, :leave).marks == strip_on(before, :leave).marks
    and display.press("t") == before
}
