import /site/src/rules/geometry { Point }

// A place or a direction that hasn't been rounded to the board's units yet.
pub data Vector { x: F64 = 0.0, y: F64 = 0.0 }
pub Vector is vector

pub fn Vector.of(point: Point) -> Vector { Vector { x: F64(point.x), y: F64(point.y) } }

pub fn Vector.polar(length: F64, angle: F64) -> Vector {
  Vector { x: length * angle.cos_full_range(), y: length * angle.sin_full_range() }
}

pub fn Vector.length(self) -> F64 { @x.hypot(@y) }
pub fn Vector.angle(self) -> F64 { @y.atan2(@x) }
pub fn Vector.dot(self, other: Vector) -> F64 { @x * other.x + @y * other.y }
pub fn Vector.cross(self, other: Vector) -> F64 { @x * other.y - @y * other.x }
pub fn Vector.times(self, other: Vector) -> Vector { Vector { x: @x * other.x, y: @y * other.y } }
pub fn Vector.over(self, other: Vector) -> Vector { Vector { x: @x / other.x, y: @y / other.y } }

// The same direction with a length of 1, if it has a direction.
pub fn Vector.unit(self) -> Vector {
  if self == Vector {} { self } else { self / @length() }
}

// Turns it clockwise, since y points down.
pub fn Vector.turned(self, angle: F64) -> Vector {
  turn = Vector.polar(1.0, angle)
  Vector { x: @x * turn.x - @y * turn.y, y: @x * turn.y + @y * turn.x }
}

pub fn Vector.rounded(self) -> Point {
  Point { x: @x.round().to_int_clamped(), y: @y.round().to_int_clamped() }
}

// The distance to the nearest place on a straight line that has these ends.
pub fn Vector.distance_to_line(self, from: Vector, to: Vector) -> F64 {
  run = to - from
  share = if from == to { 0.0 } else { ((self - from).dot(run) / run.dot(run)).clamp(0.0, 1.0) }
  (self - (from + run * share)).length()
}
