// Says whether leaving ten minutes later would help.
import ./grid { Weather }
import ./trip { Trip }

pub const wait = 10m

pub type Advice =
  | dry_either_way
  | only_dry_now
  | dry_later
  | drier_later
  | wetter_later
  | same_either_way
  | cannot_tell

// How wet a meter in this weather gets a rider, so that a short downpour can outweigh a long
// drizzle. An unknown meter adds nothing, which makes a trip's total a lower bound.
table wetness(weather: Weather) -> Int {
  :dry or :unknown => 0
  :light           => 1
  :moderate        => 4
  :heavy           => 12
}

fn soaking(ride: Trip) -> Int {
  claim result
    == meters_in(ride, :light) + 4 * meters_in(ride, :moderate) + 12 * meters_in(ride, :heavy)

  ride.stretches.sum(stretch => stretch.meters * wetness(stretch.weather))
}

// A difference of less than a quarter is within the forecast's error.
fn is_surely_drier(ride: Trip, other: Trip) -> Bool {
  ride.is_known() and soaking(ride) * 4 < soaking(other) * 3
}

pub fn compare(now: Trip, later: Trip) -> Advice {
  // A trip is only called dry if all of it is, and a dry way to go is never passed over.
  claim (result is :dry_either_way | :only_dry_now) == is_all_dry(now)
  claim (result is :dry_either_way | :dry_later) == is_all_dry(later)

  // Nobody waits for a trip with an unknown part, or for one that's no drier.
  claim if result == :drier_later {
    is_all_known(later) and 4 * soaking(later) < 3 * soaking(now)
  }

  claim if result == :wetter_later { is_all_known(now) and soaking(now) < soaking(later) }
  claim if result == :same_either_way { is_all_known(now) and is_all_known(later) }

  if now.is_dry() {
    return if later.is_dry() { :dry_either_way } else { :only_dry_now }
  }

  if later.is_dry() { return :dry_later }
  if is_surely_drier(later, now) { return :drier_later }
  if is_surely_drier(now, later) { return :wetter_later }
  if now.is_known() and later.is_known() { :same_either_way } else { :cannot_tell }
}

spec fn is_all_dry(ride: Trip) -> Bool {
  every stretch in ride.stretches { stretch.weather == :dry }
}

spec fn is_all_known(ride: Trip) -> Bool {
  every stretch in ride.stretches { stretch.is_known and stretch.weather != :unknown }
}

spec fn meters_in(ride: Trip, weather: Weather) -> Int {
  ride.stretches.sum(stretch => if stretch.weather == weather { stretch.meters } else { 0 })
}
