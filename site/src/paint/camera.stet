// Which part of the world a canvas shows.
import ../vector { Vector }

// Every picture is this many times as wide as it is tall.
pub const aspect = 126.0 / 66.0

// `corner` is at the bottom left, and `width` is in meters.
pub data Camera { corner: Vector, width: F64 }

pub const whole_town = Camera { corner: Vector(-3.0, -6.0), width: 126.0 }

pub fn Camera.height(self) -> F64 { @width / aspect }

// How far across the picture something is, as a percentage.
pub fn Camera.percent_across(self, x: F64) -> F64 { 100.0 * (x - @corner.x) / @width }

// The point that's shown at these parts of the picture's width and height, from its top left.
pub fn Camera.point_at(self, across: F64, down: F64) -> Vector {
  @corner + Vector(across * @width, (1.0 - down) * @height())
}

// A close shot from the ground up, with room round a spot on a roof and round a lens's pivot.
pub fn Camera.framing(spot: Vector, pivot: Vector) -> Camera {
  (bottom, margin) = (-2.0, 10.0)
  needed = max((spot.x - pivot.x).abs() + 3.0 * margin, (pivot.y + margin - bottom) * aspect)
  width = min(needed, whole_town.width)
  leftmost = whole_town.corner.x
  left = ((spot.x + pivot.x - width) / 2.0).clamp(leftmost, leftmost + (whole_town.width - width))
  top = whole_town.corner.y + whole_town.height()
  Camera { corner: Vector(left, min(bottom, top - width / aspect)), width }
}
