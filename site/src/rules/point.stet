// A place on the map, or a step across it. North is up, and y points south.
pub data Point { x: F64 = 0.0, y: F64 = 0.0 }
pub Point is vector

pub const map_width = 1200.0
pub const map_height = 1000.0

// A step of length 1. An angle of 0 is east, and angles turn clockwise.
pub fn Point.toward(angle: F64) -> Point { Point { x: angle.cos(), y: angle.sin() } }

pub fn Point.dot(self, other: Point) -> F64 { @x * other.x + @y * other.y }

pub fn Point.distance_to(self, other: Point) -> F64 {
  gap = other - self
  gap.dot(gap).sqrt()
}

pub fn Point.turned_right(self) -> Point { Point { x: -@y, y: @x } }

pub fn Point.part_way_to(self, other: Point, fraction: F64) -> Point {
  self + (other - self) * fraction
}

pub fn Point.distance_to_segment(self, from: Point, to: Point) -> F64 {
  along = to - from
  length_squared = along.dot(along)
  if length_squared == 0.0 { return @distance_to(from) }
  fraction = ((self - from).dot(along) / length_squared).clamp(0.0, 1.0)
  @distance_to(from.part_way_to(to, fraction))
}

expect Point { x: 5.0, y: 3.0 }.distance_to_segment(Point {}, Point { x: 10.0 }) == 3.0
expect Point { x: 14.0, y: 3.0 }.distance_to_segment(Point {}, Point { x: 10.0 }) == 5.0
expect Point { x: 4.0, y: 3.0 }.distance_to_segment(Point {}, Point {}) == 5.0
