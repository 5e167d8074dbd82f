// A practice session: an invented storm, a clock of its own and a radar that can be switched off.
import ./geometry { Area }
import ./radar { Radar }
import ./storms { Storm }

const scan_interval = 5m

// Like a real radar's, a grid arrives a little after its scan.
const delivery_time = 1m

pub type Practice {
  pub readonly number: Size,
  pub readonly storm: Storm,
  pub readonly now: Moment,
  pub readonly radar: Radar,
  pub is_radar_on: Bool = true,
  town: Area,
}

fn newest_scan_time(now: Moment) -> Moment { (now - delivery_time).round_down(scan_interval) }

pub fn Practice.new(number: Size, town: Area, now: Moment) -> Practice {
  storm = Storm.new(number, town.center(), now)
  intervals = radar.history_length / scan_interval
  scans = List.filled_by(intervals + 1, index => {
    Frozen.of(storm.scan(newest_scan_time(now) - scan_interval * (intervals - index)))
  })

  Practice { number, storm, now, radar: Radar.new(scans, town), town }
}

pub fn Practice.with_next_storm(self) -> Practice { Practice.new(@number + 1, @town, @now) }

// The scans that the radar misses while it's off are never made up.
pub fn Practice.after(self, time: Duration) -> Practice {
  require time >= 0s

  now = @now + time
  due = newest_scan_time(now)
  if not @is_radar_on or @radar.newest_time() == due { return Practice { ..self, now } }

  var scans = @radar.scans.filter(scan => due - scan.time <= radar.history_length)
  scans.push(Frozen.of(@storm.scan(due)))
  Practice { ..self, now, radar: Radar.new(scans, @town) }
}
