// Positions on the ground, in meters east and north on the radar's map projection.

// No projection of the Earth needs more than its circumference.
pub type Coordinate = Int where -40_000_000 <= it <= 40_000_000

pub data Point { east: Int, north: Int }

// A rectangle that includes its edges, so it may be a single point.
pub data Area { west: Int, south: Int, east: Int, north: Int } where west <= east and south <= north

// A rectangle of a grid's cells or of a picture's pixels. Its edges are columns and rows.
pub type Block = Area

pub fn Point.moved(self, east: Int, north: Int) -> Point {
  Point { east: @east + east, north: @north + north }
}

pub fn Point.distance_to(self, other: Point) -> Int {
  (east, north) = (other.east - @east, other.north - @north)
  (east * east + north * north).isqrt()
}

// For distances that are added up, where the lost fractions of a meter would add up too.
pub fn Point.micrometers_to(self, other: Point) -> Size {
  spec across = other.east - @east
  spec up = other.north - @north
  spec exact = (across * across + up * up) * 1_000_000_000_000
  claim result * result <= exact < (result + 1) * (result + 1)
  claim self == other or result >= 1_000_000

  (east, north) = (other.east - @east, other.north - @north)
  square = east * east + north * north
  target = i128(square) * 1_000_000_000_000

  // The float may be out in its last digit.
  var root = (F64(square).sqrt() * 1e6).to_int_clamped()
  while i128(root + 1) * (root + 1) <= target { root += 1 }
  while i128(root) * root > target { root -= 1 }

  root
}

pub fn Point.area(self) -> Area {
  Area { west: @east, south: @north, east: @east, north: @north }
}

pub fn Area.has(self, point: Point) -> Bool {
  @west <= point.east <= @east and @south <= point.north <= @north
}

pub fn Area.overlaps(self, other: Area) -> Bool {
  @west <= other.east and other.west <= @east and @south <= other.north and other.south <= @north
}

pub spec fn Area.holds(self, other: Area) -> Bool {
  @west <= other.west and other.east <= @east and @south <= other.south and other.north <= @north
}

pub spec fn Area.has_size_of(self, other: Area) -> Bool {
  @east - @west == other.east - other.west and @north - @south == other.north - other.south
}

pub fn Area.width(self) -> Int { @east - @west }

pub fn Area.height(self) -> Int { @north - @south }

pub fn Area.center(self) -> Point {
  Point { east: @west + @width() / 2, north: @south + @height() / 2 }
}

pub fn Area.moved(self, east: Int, north: Int) -> Area {
  Area { west: @west + east, south: @south + north, east: @east + east, north: @north + north }
}

pub fn Area.grown(self, margin: Size) -> Area {
  Area {
    west: @west - margin,
    south: @south - margin,
    east: @east + margin,
    north: @north + margin,
  }
}

// Returns the smallest area that holds both.
pub fn Area.joined(self, other: Area) -> Area {
  Area {
    west: min(@west, other.west),
    south: min(@south, other.south),
    east: max(@east, other.east),
    north: max(@north, other.north),
  }
}

// Returns the area that's in both, or none if they don't overlap.
pub fn Area.clipped_to(self, other: Area) -> Area? {
  (west, east) = (max(@west, other.west), min(@east, other.east))
  (south, north) = (max(@south, other.south), min(@north, other.north))
  if west <= east and south <= north { Area { west, south, east, north } } else { none }
}

expect Point { east: 1, north: 1 }.distance_to(Point { east: -2, north: 5 }) == 5
