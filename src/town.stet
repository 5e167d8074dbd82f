// The neighborhoods, places and routes that the operator has saved.
import json { Json }
import ./geometry { Area, Coordinate, Point }

const example_file: [u8] = embed "../example/town.json"

pub type Name = Text where not it.is_blank(), "can't be blank"

// Meters east and north.
pub type Position = (Coordinate, Coordinate)

pub type Speed = Int where 5 <= it <= 150

pub type StopMinutes = Int where 0 <= it <= 60

pub data Place is Json { name: Name, at: Position }

// A round trip stops at the far end for `stop_min`, under a roof if there's `shelter`.
pub data Route is Json {
  name: Name,
  speed_kmh: Speed = 25,
  stop_min: StopMinutes = 2,
  shelter: Bool = false,
  path: List<Position>,
} where path.size >= 2, "a path needs at least two points"

pub data Town is Json {
  name: Name,
  neighborhoods: List<Place> = [],
  places: List<Place>,
  routes: List<Route> = [],
} where places.size >= 1, "a town needs at least one place"

pub fn parse(bytes: [u8]) -> Town { json.decode_strict<Town>(bytes) }

pub fn example() -> Town {
  parse(example_file) catch _ { panic("the example is valid") }
}

fn point_of(position: Position) -> Point { Point { east: position.0, north: position.1 } }

pub fn Place.point(self) -> Point { point_of(@at) }

pub fn Route.points(self) -> List<Point> { @path.map(position => point_of(position)) }

// Returns the smallest area that holds everything in the town.
pub fn Town.bounds(self) -> Area {
  var bounds = @places[0].point().area()
  for place in @places + @neighborhoods { bounds = bounds.joined(place.point().area()) }
  for route in @routes {
    for point in route.points() { bounds = bounds.joined(point.area()) }
  }

  bounds
}

pub fn Town.nearest_neighborhood(self, point: Point) -> Str? {
  (try @neighborhoods.min_by(one => one.point().distance_to(point))).name
}
