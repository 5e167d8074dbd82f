import zone { Zone }
import ./samples { noon }
import ./town

test "the screen says that it's practice, whichever key has been pressed" {
  set_time_limit(120s)
  setup = Setup { town: town.example(), zone: Zone.new_utc(), max_age: 15m }
  var chosen = Controls {}, session = Practice.new(0, setup.town.bounds(), noon)
  var screen = ui.Session.new(each((80, 24), (200, 60)))

  // The help page opens over the screen twice, the second time once the radar is out of date.
  for key in " ??zlr\tnsfoffff?".chars {
    screen.send_keys("{key}")
    frame = screen.render((edit provider) => with ui.View = edit provider {
      show(edit chosen, edit session, setup)
    })

    expect frame.text().contains("PRACTICE, not real weather")
  }

  expect chosen.shows_help and session.radar.outlook(session.now, 15m) is none
}
