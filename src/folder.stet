// Keeps a Radar in step with a folder of grid files.
import cores
import io
import ./forecast
import ./geometry { Area }
import ./grid { Grid }
import ./grid_file
import ./radar { Radar }

// A grid that's dated no further ahead than this just waits for its time.
const max_clock_error = 2m

// What the folder held when it was last read. `problem` is for the operator.
pub data Report { radar: Radar = Radar.empty(), problem: Text? = none }

type Listed { name: Text, time: Moment }
type Contents = usable(Frozen<Grid>) | damaged(grid_file.Problem)

// A file is only parsed again once its `stat` has changed.
type Loaded { stat: io.Stat, contents: Contents }

pub type Watcher {
  path: Path,
  town: Area,
  loaded: Map<Text, Loaded> = Map(),
  pub readonly report: Report = Report {},
}

pub fn Watcher.new(take path: Path, town: Area) -> Watcher { Watcher { path, town } }

pub fn Watcher.refresh(edit self, now: Moment) {
  // The grids that were already read stay true, and grow too old by themselves.
  names = io.list_names(@path) catch e {
    @report.problem = "Can't read the folder: {e.unquoted()}"
    return
  }

  listed = names.filter_map(name => Listed { name, time: try grid_file.time_in_name(name) })

  // If names run ahead of the clock, the grid that's named for now is really an old one.
  if listed.first_where(file => file.time - now > max_clock_error) is some(early) {
    @report = Report { problem: "{early.name} is dated in the future. Check the clocks." }
    return
  }

  (scans, damage) = @load_recent(listed.filter(file => file.time <= now))
  if scans != @report.radar.scans {
    @report.radar = cores.compute(() => Radar.new(scans, @town)) else return
  }

  @report.problem = damage else misnamed(names)
}

fn misnamed(names: [Text]) -> Text? {
  name = try names.first_where(name => {
    name.ends_with(grid_file.extension)
      and not name.starts_with(".")
      and grid_file.time_in_name(name) is none
  })

  "Skipped {name}: its name should be like 20270109T1405Z.asc"
}

// Returns the usable grids that the loop needs, oldest first, and what's wrong with the newest file
// that isn't usable. A folder may hold years of others.
fn Watcher.load_recent(edit self, due: [Listed]) -> (List<Frozen<Grid>>, Text?) {
  var scans = List<Frozen<Grid>>(), problem: Text? = none, loaded = Map<Text, Loaded>()
  files = due.sorted_by(file => file.time)
  for _, file in reverse files {
    // The loop goes back from the newest usable grid, which is only sought while it could be fresh.
    earliest = if scans.first() is some(newest) {
      newest.time - radar.history_length
    } else {
      files[files.size - 1].time - forecast.horizon
    }

    if file.time < earliest { break }
    found = @load(file) catch e {
      if problem is none { problem = "Skipped {e.unquoted()}" }
      continue
    }

    match found.contents {
      :usable(scan) => scans.push(scan)
      :damaged(reason) => if problem is none { problem = "Skipped {file.name}: {reason.message()}" }
    }

    loaded[file.name] = found
  }

  @loaded = loaded
  (scans.reversed(), problem)
}

fn Watcher.load(self, file: Listed) -> Loaded {
  path: Path = "{@path}/{file.name}"
  stat = io.stat(path) else fail io.error(path, :missing)
  if stat.kind != :file { fail io.error(path, :not_file) }
  if @loaded.get(file.name) is some(known) and known.stat == stat { return known }

  bytes = io.read(path)
  contents = cores.compute(() => contents_of(bytes, file.time)) else fail io.error(path, :canceled)
  Loaded { stat, contents }
}

fn contents_of(bytes: [u8], time: Moment) -> Contents {
  :usable(Frozen.of(grid_file.parse(bytes, time) catch e { return :damaged(e) }))
}
