import system { FakeDisk }
import zone
import ./samples { everywhere, noon }

with Fs, Disk, FileInfo, FileControl = FakeDisk.new()

fn one_cell(rate: Str) -> Text {
  "ncols 1\nnrows 1\nxllcorner 0\nyllcorner 0\ncellsize 500\n{rate}\n"
}

fn put(name: Str, text: Str = "") {
  io.make_folders("grids")
  io.save("grids/{name}", if text.is_empty() { one_cell("0") } else { text })
}

fn watched(now: Moment = noon) -> Watcher {
  var watcher = Watcher.new("grids", everywhere)
  watcher.refresh(now)
  watcher
}

fn Watcher.minutes(self) -> List<Int> { @report.radar.scans.map(scan => (scan.time - noon) / 1m) }

test "it reads the last half hour of grids, and leaves other files alone" {
  for name in ["20270109T1200Z.asc", "20270109T1130Z.asc", "20270109T1155Z.asc"] { put(name) }
  for name in ["20270109T1129Z.asc", "20270109T1205Z.asc.part", "._x.asc"] { put(name, "junk") }
  expect watched().minutes() == [-30, -5, 0] and watched().report.problem is none
}

test "it follows files as they're added, replaced and removed" {
  put("20270109T1155Z.asc")
  var watcher = watched()
  put("20270109T1200Z.asc")
  watcher.refresh(noon)
  expect watcher.minutes() == [-5, 0]

  put("20270109T1200Z.asc", one_cell("9"))
  watcher.refresh(noon)
  expect watcher.report.radar.scans[1].rates == [90]

  io.remove("grids/20270109T1200Z.asc")
  watcher.refresh(noon)
  expect watcher.minutes() == [-5]
}

test "a file that's half written is skipped until it's finished" {
  put("20270109T1155Z.asc")
  put("20270109T1200Z.asc", one_cell("0.8").trim_suffix(".8\n"))
  var watcher = watched()
  expect watcher.minutes() == [-5]
  expect watcher.report.problem == "Skipped 20270109T1200Z.asc: its last line isn't finished"

  put("20270109T1200Z.asc", one_cell("0.8"))
  watcher.refresh(noon)
  expect watcher.minutes() == [-5, 0] and watcher.report.problem is none
}

test "it doesn't cost the grids that motion needs" {
  for name in ["20270109T1128Z.asc", "20270109T1148Z.asc"] { put(name) }
  put("20270109T1200Z.asc", "ncols")
  expect watched().minutes() == [-32, -12]
}

// Back to the oldest grid that any --stale-after allows.
type Age = Int where 0 <= it <= 60

fn name_at(minutes_ago: Int) -> Text {
  "{zone.format("%Y%m%dT%H%MZ", noon - 1m * minutes_ago)}.asc"
}

test "damaged files, wherever they fall, leave the same grids as if they weren't there" (
  usable: List<Age>,
  damaged: List<Age>,
) {
  for age in usable {
    for name in [name_at(age), name_at(age + 25)] { put(name) }
  }

  before = watched().minutes()
  for age in damaged {
    if not io.exists("grids/{name_at(age)}") { put(name_at(age), "ncols") }
  }

  expect watched().minutes() == before
}

test "of several damaged files, the newest is named" {
  for age in [10, 0, 5] { put(name_at(age), "ncols") }
  expect watched().report.problem == "Skipped 20270109T1200Z.asc: its last line isn't finished"
}

test "a file that can't be read is tried again" {
  put("20270109T1200Z.asc")
  Fs.denied = ["grids/20270109T1200Z.asc"]
  var watcher = watched()
  expect watcher.minutes() == [] and watcher.report.problem is not none

  Fs.denied = []
  watcher.refresh(noon)
  expect watcher.minutes() == [0] and watcher.report.problem is none
}

test "a grid that's a little early waits for its time" {
  for name in ["20270109T1155Z.asc", "20270109T1202Z.asc"] { put(name) }
  expect watched().minutes() == [-5] and watched().report.problem is none
  expect watched(noon + 2m).minutes() == [-5, 2]
}

test "if grids are dated in the future, none is trusted" {
  put("20270109T1200Z.asc")
  var watcher = watched()
  name = each("20270109T1203Z.asc", "20270109T1500Z.asc", "99991231T2359Z.asc")
  put(name)
  watcher.refresh(noon)
  expect watcher.report.radar.outlook(noon, 15m) is none
  expect watcher.report.problem == "{name} is dated in the future. Check the clocks."
}

test "a grid with no time in its name is reported" {
  put("latest.asc")
  expect watched().report.problem is some(problem) and problem.starts_with("Skipped latest.asc")
}

test "if the folder goes away, the last grids stay until they're too old" {
  put("20270109T1200Z.asc")
  var watcher = watched()
  io.remove_tree("grids")
  watcher.refresh(noon + 1m)
  expect watcher.minutes() == [0]
  expect watcher.report.problem == "Can't read the folder: grids: no such file or folder"
}
