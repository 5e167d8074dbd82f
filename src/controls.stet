// What a rider has chosen to look at.
import ./reel { Slide }
import ./trip { Mode }

// `shown_time` is the time of the slide on the map, or none for the newest grid. `place` is the
// position of the place whose countdown is large, and `route` that of the route on the map.
pub data Controls {
  shown_time: Moment? = none,
  is_paused: Bool = false,
  is_wide: Bool = false,
  place: Size = 0,
  route: Size = 0,
  mode: Mode = :one_way,
  leaves_later: Bool = false,
  shows_clock_times: Bool = false,
  shows_help: Bool = false,
}

pub fn Controls.advance(edit self, all: [Slide]) { @shown_time = reel.step(all, @shown_time, 1) }

pub fn Controls.step_by_hand(edit self, all: [Slide], count: Int) {
  @shown_time = reel.step(all, @shown_time, count)
  @is_paused = true
}

pub fn Controls.switch_mode(edit self) {
  @mode = if @mode == :one_way { :there_and_back } else { :one_way }
}

pub fn Controls.show_newest_grid(edit self) { (@shown_time, @is_paused) = (none, true) }
