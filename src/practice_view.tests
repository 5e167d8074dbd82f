import zone { Zone }
import ./samples { noon }
import ./town

// A practice session in the example town, from noon, on a screen with no terminal.
type Rehearsal { screen: ui.Session, chosen: Controls, session: Practice }

fn Rehearsal.new(size: (Int, Int) = (80, 24)) -> Rehearsal {
  session = Practice.new(0, town.example().bounds(), noon)
  Rehearsal { screen: ui.Session.new(size), chosen: Controls {}, session }
}

// Returns the screen after these keys.
fn Rehearsal.press(edit self, keys: Str) -> Text {
  setup = Setup { town: town.example(), zone: Zone.new_utc(), max_age: 15m }
  @screen.send_keys(keys)
  frame = @screen.render((edit provider) => with ui.View = edit provider {
    show(edit @chosen, edit @session, setup)
  })

  frame.text()
}

test "the screen says that it's practice, whichever key has been pressed" {
  set_time_limit(120s)
  var rehearsal = Rehearsal.new(each((80, 24), (200, 60)))

  // The help page opens over the screen twice, the second time once the radar is out of date.
  for key in " ??zlrt\tnsfoffff?".chars {
    expect rehearsal.press("{key}").contains("PRACTICE, not real weather")
  }

  session = rehearsal.session
  expect rehearsal.chosen.shows_help and session.radar.outlook(session.now, 15m) is none
}

test "the time to leave is by the practice clock" {
  var rehearsal = Rehearsal.new()

  // Five minutes on, to the hospital.
  in_minutes = rehearsal.press("f\x1b[B")
  by_clock = rehearsal.press("t")
  expect by_clock.starts_with("12:05 ") and any minutes in 1..=30 {
    in_minutes.contains("leave within {minutes} min")
      and by_clock.contains("leave by 12:{(5 + minutes).zero_pad(2)}")
  }
}
