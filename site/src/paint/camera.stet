// Which part of the world a canvas shows.
import ../vector { Vector }

// Every canvas has this many pixels, and the style sheet scales it to fit.
pub const canvas_width = 1890
pub const canvas_height = 990

// `corner` is at the bottom left, and `width` is in meters.
pub data Camera { corner: Vector, width: F64 }

pub const whole_town = Camera { corner: Vector(-3.0, -6.0), width: 126.0 }

pub fn Camera.height(self) -> F64 { @width * F64(canvas_height) / F64(canvas_width) }

// How far across the picture something is, as a percentage.
pub fn Camera.percent_across(self, x: F64) -> F64 { 100.0 * (x - @corner.x) / @width }
