// A place in a drawing. As in SVG, x grows to the right and y grows downward.
pub data Point { x: F64, y: F64 }

pub const center = Point { x: 0.0, y: 0.0 }

// The angle is in radians, clockwise from the top.
pub fn Point.polar(radius: F64, angle: F64) -> Point {
  Point { x: radius * angle.sin(), y: -radius * angle.cos() }
}

pub fn Point.distance_to(self, other: Point) -> F64 {
  (across, down) = (@x - other.x, @y - other.y)
  (across * across + down * down).sqrt()
}

pub fn Point.distance_to_segment(self, from: Point, to: Point) -> F64 {
  (across, down) = (to.x - from.x, to.y - from.y)
  squared_length = across * across + down * down
  if squared_length == 0.0 { return @distance_to(from) }

  along = (((@x - from.x) * across + (@y - from.y) * down) / squared_length).clamp(0.0, 1.0)
  @distance_to(Point { x: from.x + along * across, y: from.y + along * down })
}

pub fn Point.plus(self, other: Point) -> Point { Point { x: @x + other.x, y: @y + other.y } }

// The angle at which `other` lies, as `polar` takes it.
pub fn Point.bearing_to(self, other: Point) -> F64 { (other.x - @x).atan2(@y - other.y) }

expect center.bearing_to(Point.polar(5.0, 2.0)).is_near(2.0, 1e-12)
expect Point { x: 1.0, y: 1.0 }.distance_to(Point { x: 4.0, y: 5.0 }) == 5.0
expect Point { x: 4.0, y: 3.0 }.distance_to_segment(center, Point { x: 9.0, y: 0.0 }) == 3.0
expect Point { x: -4.0, y: 3.0 }.distance_to_segment(center, Point { x: 9.0, y: 0.0 }) == 5.0
