// Keeps a Radar in step with a folder of grid files.
import cores
import io
import ./geometry { Area }
import ./grid { Grid }
import ./grid_file
import ./radar { Radar }
import ./repeats { Delivery, Feed }

// A grid that's dated no further ahead than this just waits for its time.
const max_clock_error = 2m

// What the folder held when it was last read. `problem` is for the operator. `is_repeating` says
// that the newest usable file is a repeat, which the radar leaves out.
pub data Report { radar: Radar = Radar.empty(), problem: Text? = none, is_repeating: Bool = false }

type Listed { name: Text, time: Moment }
type Contents = usable(Delivery) | damaged(grid_file.Problem)

// A file is only parsed again once its `stat` has changed.
type Loaded { stat: io.Stat, contents: Contents }

pub type Watcher {
  path: Path,
  town: Area,
  loaded: Map<Text, Loaded> = Map(),
  pub readonly report: Report = Report {},
}

pub fn Watcher.new(take path: Path, town: Area) -> Watcher { Watcher { path, town } }

pub fn Watcher.refresh(edit self, now: Moment) {
  // The grids that were already read stay true, and grow too old by themselves.
  names = io.list_names(@path) catch e {
    @report.problem = "Can't read the folder: {e.unquoted()}"
    return
  }

  listed = names.filter_map(name => Listed { name, time: try grid_file.time_in_name(name) })

  // If names run ahead of the clock, the grid that's named for now is really an old one.
  if listed.first_where(file => file.time - now > max_clock_error) is some(early) {
    @report = Report { problem: "{early.name} is dated in the future. Check the clocks." }
    return
  }

  recent = @load_recent(listed.filter(file => file.time <= now))
  @loaded = recent.loaded
  scans = recent.scans()
  if scans != @report.radar.scans {
    @report.radar = cores.compute(() => Radar.new(scans, @town)) else return
  }

  @report.problem = recent.damage() else misnamed(names)
  @report.is_repeating = recent.feed.is_repeating()
}

fn misnamed(names: [Text]) -> Text? {
  name = try names.first_where(name => {
    name.ends_with(grid_file.extension)
      and not name.starts_with(".")
      and grid_file.time_in_name(name) is none
  })

  "Skipped {name}: its name should be like 20270109T1405Z.asc"
}

// Reads back from the newest file only as far as it has to, since a folder may hold years of them.
fn Watcher.load_recent(self, due: [Listed]) -> Recent {
  var recent = Recent {}
  for _, file in reverse due.sorted_by(one => one.time) {
    if not recent.needs(file) { break }

    recent.times.push(file.time)
    found = @load(file) catch e {
      recent.skip(file, e.unquoted())
      continue
    }

    recent.add(file, found)
  }

  recent
}

fn Watcher.load(self, file: Listed) -> Loaded {
  path: Path = "{@path}/{file.name}"
  stat = io.stat(path) else fail io.error(path, :missing)
  if stat.kind != :file { fail io.error(path, :not_file) }
  if @loaded.get(file.name) is some(known) and known.stat == stat { return known }

  bytes = io.read(path)
  contents = cores.compute(() => contents_of(bytes, file.time)) else fail io.error(path, :canceled)
  Loaded { stat, contents }
}

fn contents_of(bytes: [u8], time: Moment) -> Contents {
  scan = grid_file.parse(bytes, time) catch e { return :damaged(e) }
  :usable(Delivery.of(scan))
}

// The files that have been tried so far, from the newest back. `times` has every one of them, and
// `loaded` has those that could be read, even if they're damaged.
type Recent {
  times: List<Moment> = [],
  loaded: Map<Text, Loaded> = Map(),
  feed: Feed = Feed.empty(),
  skipped: List<Skipped> = [],
}

type Skipped { time: Moment, message: Text }

// Whether to go on to this file, which is the next one back.
fn Recent.needs(self, next: Listed) -> Bool {
  if @times.is_empty() { return true }

  // The newest grid is only sought while it could be fresh. So if the feed has been stuck for
  // longer, a copy that's too old for any limit stands in for it.
  age = @times[0] - (@feed.newest_time() else next.time)
  if age > 1m * radar.max_stale_minutes { return false }

  // One file is read from before the loop, since the loop's oldest grid may be a repeat of it.
  not @is_before_loop(@times[@times.size - 1])
}

fn Recent.is_before_loop(self, time: Moment) -> Bool {
  @feed.newest_time() is some(newest) and time < newest - radar.history_length
}

fn Recent.add(edit self, file: Listed, found: Loaded) {
  @loaded[file.name] = found
  match found.contents {
    :usable(delivery) => @feed.add_earlier(delivery)
    :damaged(reason) => @skip(file, "{file.name}: {reason.message()}")
  }
}

fn Recent.skip(edit self, file: Listed, what: Str) {
  @skipped.push(Skipped { time: file.time, message: "Skipped {what}" })
}

// Returns the loop's grids, from oldest to newest.
fn Recent.scans(self) -> List<Frozen<Grid>> {
  @feed.originals().filter(scan => not @is_before_loop(scan.time))
}

// Says what's wrong with the newest file that was skipped, unless it's too old to matter.
fn Recent.damage(self) -> Text? {
  newest = try @skipped.first()
  if @is_before_loop(newest.time) { none } else { newest.message }
}
