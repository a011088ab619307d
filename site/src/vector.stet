// A point or a direction, in meters. x runs from east to west, and y points up.
pub data Vector { x: F64 = 0.0, y: F64 = 0.0 }
pub Vector is vector

pub fn Vector.new(x: F64, y: F64) -> Vector { Vector { x, y } }

// The direction that leans this far from straight up. A negative angle leans to the east.
pub fn Vector.leaning(degrees: F64) -> Vector {
  Vector(degrees.to_radians().sin(), degrees.to_radians().cos())
}

// How many degrees this direction leans from straight up.
pub fn Vector.lean(self) -> F64 { @x.atan2(@y).to_degrees() }

pub fn Vector.dot(self, other: Vector) -> F64 { @x * other.x + @y * other.y }

// For two directions, this is the sine of the angle from the first to the second.
pub fn Vector.cross(self, other: Vector) -> F64 { @x * other.y - @y * other.x }

pub fn Vector.length(self) -> F64 { @dot(self).sqrt() }
pub fn Vector.unit(self) -> Vector { self / @length() }

// Whether the square of its length is within `slack` of 1.
pub fn Vector.is_unit(self, slack: F64) -> Bool {
  @x.abs() <= 1.001 and @y.abs() <= 1.001 and (@x * @x + @y * @y - 1.0).abs() <= slack
}

// A quarter turn counterclockwise.
pub fn Vector.turned(self) -> Vector { Vector(-@y, @x) }
