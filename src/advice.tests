import ./samples { at, weather_of }
import ./trip { Part, Stretch }

// Each mark is 100 m of road.
fn ride(marks: Str) -> Trip {
  part = Part { from: at(0, 0), to: at(100, 0), start: 0, end: 100 }
  stretches = weather_of(marks).map(weather => {
    Stretch {
      stage: :way_out,
      part,
      reached: 0s,
      left: 0s,
      meters: 100,
      weather,
      is_known: weather != :unknown,
    }
  })

  Trip { stretches }
}

fn advice(now: Str, later: Str) -> Advice { compare(ride(now), ride(later)) }

test "a dry trip wins" {
  expect advice("....", "....") == :dry_either_way
  expect advice("....", each("...l", "...?")) == :only_dry_now
  expect advice(each("...l", "...?"), "....") == :dry_later
}

test "between two wet trips, both the length and the strength of the rain count" {
  expect advice("llll", "l...") == :drier_later
  expect advice("HH..", "llll") == :drier_later
  expect advice("llll", "H...") == :wetter_later
  expect advice("mmmm", "mmm.") == :same_either_way
}

test "a wet stop counts as much as wet road" {
  part = Part { from: at(0, 0), to: at(0, 0), start: 0, end: 0 }
  wet_stop = ride("llll").stretches.map(stretch => Stretch { ..stretch, stage: :stop, part })
  expect compare(Trip { stretches: wet_stop }, ride("llll")) == :same_either_way
  expect compare(Trip { stretches: wet_stop }, ride("ll..")) == :drier_later
}

test "unknown parts never make a trip look better" {
  expect advice("HHHH", each("????", "l..?")) == :cannot_tell
  expect advice("???l", "HHHH") == :cannot_tell
  expect advice("???H", "l...") == :drier_later
  expect advice("l...", "???H") == :wetter_later
}
