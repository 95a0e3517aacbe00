// A place or a step on the picture, where y grows downward.
pub data Point { x: F64, y: F64 }

pub const origin = Point(0.0, 0.0)

pub fn Point.new(x: F64, y: F64) -> Point { Point { x, y } }

// The angle runs clockwise from twelve o'clock, in radians.
pub fn polar(radius: F64, angle: F64) -> Point {
  Point(radius * angle.sin(), -radius * angle.cos())
}

pub fn Point.plus(self, other: Point) -> Point { Point(@x + other.x, @y + other.y) }
pub fn Point.minus(self, other: Point) -> Point { Point(@x - other.x, @y - other.y) }
pub fn Point.times(self, factor: F64) -> Point { Point(@x * factor, @y * factor) }
pub fn Point.length(self) -> F64 { (@x * @x + @y * @y).sqrt() }
pub fn Point.angle(self) -> F64 { @x.atan2(-@y) }
pub fn Point.distance(self, other: Point) -> F64 { @minus(other).length() }

pub fn Point.toward(self, other: Point, share: F64) -> Point {
  @plus(other.minus(self).times(share))
}
