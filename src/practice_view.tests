import zone { Zone }
import ./samples { noon }
import ./town

test "the screen says that it's practice, whichever key has been pressed" {
  set_time_limit(120s)
  setup = Setup { town: town.example(), zone: Zone.new_utc(), max_age: 15m }
  var chosen = Controls {}, session = Practice.new(0, setup.town.bounds(), noon)
  var screen = ui.Session.new(each((80, 24), (200, 60)))

  // The help page opens over the screen twice, the second time once the radar is out of date.
  for key in " ??zlrt\tnsfoffff?".chars {
    screen.send_keys("{key}")
    frame = screen.render((edit provider) => with ui.View = edit provider {
      show(edit chosen, edit session, setup)
    })

    expect frame.text().contains("PRACTICE, not real weather")
  }

  expect chosen.shows_help and session.radar.outlook(session.now, 15m) is none
}

// Returns the screen after these keys.
fn press(
  edit screen: ui.Session,
  edit chosen: Controls,
  edit session: Practice,
  keys: Str,
) -> Text {
  setup = Setup { town: town.example(), zone: Zone.new_utc(), max_age: 15m }
  screen.send_keys(keys)
  frame = screen.render((edit provider) => with ui.View = edit provider {
    show(edit chosen, edit session, setup)
  })

  frame.text()
}

test "the time to leave is by the practice clock" {
  var chosen = Controls {}, session = Practice.new(0, town.example().bounds(), noon)
  var screen = ui.Session.new((80, 24))

  // Five minutes on, to the hospital.
  in_minutes = press(edit screen, edit chosen, edit session, "f\x1b[B")
  by_clock = press(edit screen, edit chosen, edit session, "t")
  expect by_clock.starts_with("12:05 ") and any minutes in 1..=30 {
    in_minutes.contains("leave within {minutes} min")
      and by_clock.contains("leave by 12:{(5 + minutes).zero_pad(2)}")
  }
}
