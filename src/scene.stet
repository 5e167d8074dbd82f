// Everything that one frame of the screen is drawn from.
import zone { Zone }
import ./radar { Outlook, Radar }
import ./town { Town }

// What the operator chose, which stays the same for the whole run.
pub data Setup { town: Town, zone: Zone, max_age: Duration }

// `storm` is the title of the invented storm, in practice. `problem` is for the operator.
pub data Scene {
  setup: read Setup,
  radar: read Radar,
  now: Moment,
  storm: Text? = none,
  problem: Text? = none,
  is_repeating: Bool = false,
}

pub fn Scene.outlook(self) -> Outlook? {
  claim (result is not none)
    == (@radar.newest_time() is some(time) and 0s <= @now - time <= @setup.max_age)
  claim if result is some(fresh) { fresh.now == @now }

  @radar.outlook(@now, @setup.max_age)
}

pub fn Scene.clock(self, time: Moment) -> Text { @setup.zone.format("%H:%M", time) }
