import ./samples { at, noon }

fn Practice.scan_minutes(self) -> List<Int> { @radar.scans.map(scan => (scan.time - noon) / 1m) }

test "grids arrive every five minutes, except while the radar is off" {
  var session = Practice.new(0, at(0, 0).area(), noon + 1m)
  expect session.scan_minutes() == [-30, -25, -20, -15, -10, -5, 0]

  session = session.after(4m)
  expect session.radar.newest_time() == noon
  session = session.after(1m)
  expect session.scan_minutes() == [-25, -20, -15, -10, -5, 0, 5]

  session.is_radar_on = false
  session = session.after(20m)
  expect session.radar.outlook(session.now, 15m) is none

  session.is_radar_on = true
  session = session.after(0s)
  expect session.scan_minutes() == [-5, 0, 5, 25]
}
