// Keeps a Radar in step with a folder of grid files.
import cores
import io
import ./echoes
import ./forecast
import ./geometry { Area }
import ./grid { Grid }
import ./grid_file
import ./radar { Radar }

// A grid that's dated no further ahead than this just waits for its time.
const max_clock_error = 2m

// What the folder held when it was last read. `problem` is for the operator. `is_repeating` says
// that the newest usable file is a repeat, which the radar leaves out.
pub data Report { radar: Radar = Radar.empty(), problem: Text? = none, is_repeating: Bool = false }

type Listed { name: Text, time: Moment }
type Contents = usable(Usable) | damaged(grid_file.Problem)
type Skipped { message: Text }

// A clear sky or a few masts may well look the same twice, but a large patch of rain doesn't.
type Usable { scan: Frozen<Grid>, has_large_patch: Bool }

fn Usable.is_repeated_by(self, next: Grid) -> Bool {
  @has_large_patch and @scan.has_same_picture(next)
}

// A file is only parsed again once its `stat` has changed.
type Loaded { stat: io.Stat, contents: Contents }

pub type Watcher {
  path: Path,
  town: Area,
  loaded: Map<Text, Loaded> = Map(),
  pub readonly report: Report = Report {},
}

pub fn Watcher.new(take path: Path, town: Area) -> Watcher { Watcher { path, town } }

pub fn Watcher.refresh(edit self, now: Moment) {
  // The grids that were already read stay true, and grow too old by themselves.
  names = io.list_names(@path) catch e {
    @report.problem = "Can't read the folder: {e.unquoted()}"
    return
  }

  listed = names.filter_map(name => Listed { name, time: try grid_file.time_in_name(name) })

  // If names run ahead of the clock, the grid that's named for now is really an old one.
  if listed.first_where(file => file.time - now > max_clock_error) is some(early) {
    @report = Report { problem: "{early.name} is dated in the future. Check the clocks." }
    return
  }

  (scans, damage, is_repeating) = @load_recent(listed.filter(file => file.time <= now))
  if scans != @report.radar.scans {
    @report.radar = cores.compute(() => Radar.new(scans, @town)) else return
  }

  @report.problem = damage else misnamed(names)
  @report.is_repeating = is_repeating
}

fn misnamed(names: [Text]) -> Text? {
  name = try names.first_where(name => {
    name.ends_with(grid_file.extension)
      and not name.starts_with(".")
      and grid_file.time_in_name(name) is none
  })

  "Skipped {name}: its name should be like 20270109T1405Z.asc"
}

// Returns the usable grids that the loop needs, oldest first and without their repeats, what's
// wrong with the newest file that isn't usable, and whether the newest that is usable is a repeat.
// A folder may hold years of others.
fn Watcher.load_recent(edit self, due: [Listed]) -> (List<Frozen<Grid>>, Text?, Bool) {
  var scans = List<Frozen<Grid>>(), problem: Text? = none, is_repeating = false
  var loaded = Map<Text, Loaded>()
  files = due.sorted_by(file => file.time)
  for _, file in reverse files {
    // The newest grid is only sought while it could be fresh. So if the feed has been stuck for
    // longer, a copy that's too old for any limit stands in for it.
    newest_time = scans.first()?.time else file.time
    if newest_time < files[files.size - 1].time - forecast.horizon { break }

    // One file is read from before the loop, since the loop's oldest grid may be a repeat of it.
    found = @read(file, edit loaded) catch e {
      if is_before_loop(file, scans) { break }
      if problem is none { problem = e.message }
      continue
    }

    if scans.last() is some(next) and found.is_repeated_by(next.value) {
      _ = scans.pop()
      if scans.is_empty() { is_repeating = true }
    }

    if is_before_loop(file, scans) { break }
    scans.push(found.scan)
  }

  @loaded = loaded
  (scans.reversed(), problem, is_repeating)
}

fn is_before_loop(file: Listed, newest_first: [Frozen<Grid>]) -> Bool {
  newest_first.first() is some(newest) and file.time < newest.time - radar.history_length
}

// Whatever the file held is kept in `loaded`, even if it's damaged.
fn Watcher.read(self, file: Listed, edit loaded: Map<Text, Loaded>) -> Usable {
  found = @load(file) catch e { fail Skipped { message: "Skipped {e.unquoted()}" } }
  loaded[file.name] = found
  match found.contents {
    :usable(usable) => usable
    :damaged(reason) => fail Skipped { message: "Skipped {file.name}: {reason.message()}" }
  }
}

fn Watcher.load(self, file: Listed) -> Loaded {
  path: Path = "{@path}/{file.name}"
  stat = io.stat(path) else fail io.error(path, :missing)
  if stat.kind != :file { fail io.error(path, :not_file) }
  if @loaded.get(file.name) is some(known) and known.stat == stat { return known }

  bytes = io.read(path)
  contents = cores.compute(() => contents_of(bytes, file.time)) else fail io.error(path, :canceled)
  Loaded { stat, contents }
}

fn contents_of(bytes: [u8], time: Moment) -> Contents {
  scan = Frozen.of(grid_file.parse(bytes, time) catch e { return :damaged(e) })
  :usable(Usable { scan, has_large_patch: echoes.has_large_patch(scan.value) })
}
