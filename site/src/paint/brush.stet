// A few strokes that everything else is painted with. They're measured in meters, with y up.
import browser
import math { tau }
import ../vector { Vector }
import ./camera { Camera }
import ./palette { Color }

pub data Brush { pen: CanvasRenderingContext2D }

pub fn Brush.new(pen: CanvasRenderingContext2D, camera: Camera) -> Brush {
  scale = F64(pen.canvas.width) / camera.width
  origin = camera.corner * scale
  pen.set_transform(scale, 0.0, 0.0, -scale, -origin.x, F64(pen.canvas.height) + origin.y)
  pen.line_cap = :round
  pen.line_join = :round
  Brush { pen }
}

fn Brush.follow(self, points: [Vector]) {
  @pen.begin_path()
  for point in points { @pen.line_to(point.x, point.y) }
}

pub fn Brush.polygon(self, points: [Vector], color: Str) {
  @follow(points)
  @pen.fill_style = color
  @pen.fill()
}

pub fn Brush.line(self, points: [Vector], width: F64, color: Str) {
  @follow(points)
  @pen.line_width = width
  @pen.stroke_style = color
  @pen.stroke()
}

pub fn Brush.box(self, x: F64, y: F64, width: F64, height: F64, color: Str) {
  @pen.fill_style = color
  @pen.fill_rect(x, y, width, height)
}

pub fn Brush.disc(self, center: Vector, radius: F64, color: Str) {
  @pen.begin_path()
  @pen.arc(center.x, center.y, radius, 0, tau)
  @pen.fill_style = color
  @pen.fill()
}

// A disc that fades to nothing at its edge.
pub fn Brush.glow(self, center: Vector, radius: F64, color: Color, alpha: F64) {
  fade = @pen.create_radial_gradient(center.x, center.y, 0, center.x, center.y, radius)
  fade.add_color_stop(0, color.css(alpha: alpha))
  fade.add_color_stop(0.4, color.css(alpha: alpha * 0.4))
  fade.add_color_stop(1, color.css(alpha: 0.0))
  @pen.fill_style = fade
  @pen.fill_rect(center.x - radius, center.y - radius, 2.0 * radius, 2.0 * radius)
}

// These two take a path as SVG writes it.
pub fn Brush.shape(self, path: Str, color: Str) {
  @pen.fill_style = color
  @pen.fill(Path2D(path))
}

pub fn Brush.sketch(self, path: Str, width: F64, color: Str) {
  @pen.line_width = width
  @pen.stroke_style = color
  @pen.stroke(Path2D(path))
}

// Keeps what's painted inside an outline.
pub fn Brush.within(self, outline: [Vector], paint: fn()) {
  @pen.save()
  @follow(outline)
  @pen.clip()
  paint()
  @pen.restore()
}
