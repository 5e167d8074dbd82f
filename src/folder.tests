import system { FakeDisk }
import zone
import ./grid { Rate }
import ./samples { everywhere, noon }

with Fs, Disk, FileInfo, FileControl = FakeDisk.new()

fn one_cell(rate: Str) -> Text {
  "ncols 1\nnrows 1\nxllcorner 0\nyllcorner 0\ncellsize 500\n{rate}\n"
}

fn put(name: Str, text: Str = "") {
  io.make_folders("grids")
  io.save("grids/{name}", if text.is_empty() { one_cell("0") } else { text })
}

fn watched(now: Moment = noon) -> Watcher {
  var watcher = Watcher.new("grids", everywhere)
  watcher.refresh(now)
  watcher
}

fn Watcher.minutes(self) -> List<Int> { @report.radar.scans.map(scan => (scan.time - noon) / 1m) }

test "the watcher reads the last half hour of grids, and leaves other files alone" {
  for name in ["20270109T1200Z.asc", "20270109T1130Z.asc", "20270109T1155Z.asc"] { put(name) }
  for name in ["20270109T1129Z.asc", "20270109T1205Z.asc.part", "._x.asc"] { put(name, "junk") }
  expect watched().minutes() == [-30, -5, 0] and watched().report.problem is none
}

test "the watcher follows files as they're added, replaced and removed" {
  put("20270109T1155Z.asc")
  var watcher = watched()
  put("20270109T1200Z.asc")
  watcher.refresh(noon)
  expect watcher.minutes() == [-5, 0]

  put("20270109T1200Z.asc", one_cell("9"))
  watcher.refresh(noon)
  expect watcher.report.radar.scans[1].rates == [90]

  io.remove("grids/20270109T1200Z.asc")
  watcher.refresh(noon)
  expect watcher.minutes() == [-5]
}

test "a file that's half written is skipped until it's finished" {
  put("20270109T1155Z.asc")
  put("20270109T1200Z.asc", one_cell("0.8").trim_suffix(".8\n"))
  var watcher = watched()
  expect watcher.minutes() == [-5]
  expect watcher.report.problem == "Skipped 20270109T1200Z.asc: its last line isn't finished"

  put("20270109T1200Z.asc", one_cell("0.8"))
  watcher.refresh(noon)
  expect watcher.minutes() == [-5, 0] and watcher.report.problem is none
}

test "a damaged newest file doesn't cost the grids that motion needs" {
  for name in ["20270109T1128Z.asc", "20270109T1148Z.asc"] { put(name) }
  put("20270109T1200Z.asc", "ncols")
  expect watched().minutes() == [-32, -12]
}

// Back to the oldest grid that any --stale-after allows.
type Age = Int where 0 <= it <= 60

fn name_at(minutes_ago: Int) -> Text {
  "{zone.format("%Y%m%dT%H%MZ", noon - 1m * minutes_ago)}.asc"
}

test "damaged files, wherever they fall, leave the same grids as if they weren't there" (
  usable: List<Age>,
  damaged: List<Age>,
) {
  for age in usable {
    for name in [name_at(age), name_at(age + 25)] { put(name) }
  }

  before = watched().minutes()
  for age in damaged {
    if not io.exists("grids/{name_at(age)}") { put(name_at(age), "ncols") }
  }

  expect watched().minutes() == before
}

test "of several damaged files, the newest is named" {
  for age in [10, 0, 5] { put(name_at(age), "ncols") }
  expect watched().report.problem == "Skipped 20270109T1200Z.asc: its last line isn't finished"
}

test "a file that can't be read is tried again" {
  put("20270109T1200Z.asc")
  Fs.denied = ["grids/20270109T1200Z.asc"]
  var watcher = watched()
  expect watcher.minutes() == [] and watcher.report.problem is not none

  Fs.denied = []
  watcher.refresh(noon)
  expect watcher.minutes() == [0] and watcher.report.problem is none
}

test "a grid that's a little early waits for its time" {
  for name in ["20270109T1155Z.asc", "20270109T1202Z.asc"] { put(name) }
  expect watched().minutes() == [-5] and watched().report.problem is none
  expect watched(noon + 2m).minutes() == [-5, 2]
}

test "if grids are dated in the future, none is trusted" {
  put("20270109T1200Z.asc")
  var watcher = watched()
  name = each("20270109T1203Z.asc", "20270109T1500Z.asc", "99991231T2359Z.asc")
  put(name)
  watcher.refresh(noon)
  expect watcher.report.radar.outlook(noon, 15m) is none
  expect watcher.report.problem == "{name} is dated in the future. Check the clocks."
}

test "a grid with no time in its name is reported" {
  put("latest.asc")
  expect watched().report.problem is some(problem) and problem.starts_with("Skipped latest.asc")
}

test "if the folder goes away, the last grids stay until they're too old" {
  put("20270109T1200Z.asc")
  var watcher = watched()
  io.remove_tree("grids")
  watcher.refresh(noon + 1m)
  expect watcher.minutes() == [0]
  expect watcher.report.problem == "Can't read the folder: grids: no such file or folder"
}

// Each picture has two rows of rain, which are so many cells long. A `gap` of 2 parts them.
table Picture     | first: Int | second: Int | gap: Int | last_cell: Rate? | can_repeat: Bool {
  clear           | 0          | 0           | 1        | 0                | false
  twenty_cells    | 10         | 10          | 1        | 0                | false
  two_blobs       | 11         | 11          | 2        | 0                | false
  storm           | 11         | 10          | 1        | 0                | true
  storm_and_trace | 11         | 10          | 1        | 1                | true
  storm_and_hole  | 11         | 10          | 1        | none             | true
}

fn put_picture(picture: Picture, minutes_ago: Int) {
  put(
    name_at(minutes_ago),
    samples.file_of(samples.grid_of(noon, 11, (column, row) => {
      is_wet =
        (row == 0 and column < picture.first) or (row == picture.gap and column < picture.second)
      if (column, row) == (10, 10) { picture.last_cell } else if is_wet { 50 } else { 0 }
    })),
  )
}

type Copies = Int where 1 <= it <= 9
type Pace = Int where 1 <= it <= 12

// A picture that the feed sends a number of times, this many minutes apart.
type Run { picture: Picture, copies: Copies, pace: Pace }
type Runs = List<Run> where it.size <= 6

test "repeats, wherever they fall, leave the same grids as if they weren't there" (feed: Runs) {
  var files = List<(Picture, Int)>(), age = 0
  for run in feed {
    for _ in 0..run.copies {
      files.insert(0, (run.picture, age))
      age += run.pace
    }
  }

  var repeats = List<(Picture, Int)>()
  for index, file in files {
    is_repeat = index > 0 and files[index - 1].0 == file.0 and file.0.can_repeat
    if is_repeat { repeats.push(file) } else { put_picture(file.0, file.1) }
  }

  real = watched().report.radar
  for (picture, minutes_ago) in repeats { put_picture(picture, minutes_ago) }

  report = watched().report
  expect report.is_repeating == (repeats.last()?.1 == 0)

  // A radar that has been stuck for longer than any --stale-after only has to be out of date.
  if real.outlook(noon, 60m) is none {
    expect report.radar.outlook(noon, 60m) is none
    expect report.radar.scans.is_empty() == real.scans.is_empty()
  } else {
    expect report.radar.scans == real.scans
  }
}

test "a feed that has been stuck all afternoon is too old for any limit, and isn't all read" {
  for age in 0..300 by 5 { put_picture(:storm, age) }
  expect watched().minutes() == [-65] and watched().report.is_repeating
  expect watched().loaded.size == 14
}

test "a damaged file doesn't hide a repeat, and both are reported" {
  for age in [10, 5, 0] { put_picture(:storm, age) }
  put(name_at(each(7, 2, -1)), "ncols")
  watcher = watched(noon + 1m)
  expect watcher.minutes() == [-10] and watcher.report.is_repeating
  expect watcher.report.problem is not none
}

test "the same rates on other ground aren't a repeat" {
  put_picture(:storm, 5)
  put(name_at(0), io.read_text("grids/{name_at(5)}").replace("xllcorner 0", "xllcorner 1000"))
  expect watched().minutes() == [-5, 0]
}
