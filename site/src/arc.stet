// Everything that a ray can meet is made of arcs: a lens's faces, its rim, and the walls and roofs.
import ./vector { Vector }

// A ray that leaves a surface mustn't meet it again at the same point because of rounding.
const least_distance = 1e-7

// A piece of a circle, or a straight line if its curvature is zero.
pub data Arc { from: Vector, to: Vector, middle: Vector, outward: Vector, curvature: F64 }

// Outlines run clockwise, so the outside is on the left. The middle stands `bulge` meters outside
// the straight line between the ends, and a negative bulge makes a hollow.
pub fn Arc.new(from: Vector, to: Vector, bulge: F64 = 0.0) -> Arc {
  half = (to - from) / 2.0
  outward = half.unit().turned()
  curvature = 2.0 * bulge / (half.dot(half) + bulge * bulge)
  Arc { from, to, middle: from + half + outward * bulge, outward, curvature }
}

// The outward normal at a point of the arc.
pub fn Arc.normal_at(self, point: Vector) -> Vector {
  (@outward + (point - @middle) * @curvature).unit()
}

// How far a ray goes before it meets the arc.
pub fn Arc.distance_along(self, origin: Vector, heading: Vector) -> F64? {
  offset = origin - @middle
  slope = heading.dot(@outward) + @curvature * heading.dot(offset)
  gap = offset.dot(@outward) + @curvature * offset.dot(offset) / 2.0
  discriminant = slope * slope - 2.0 * @curvature * gap
  if discriminant <= 0.0 { return none }

  // This form of the quadratic's roots still works when the arc is flat.
  pivot = -(slope + discriminant.sqrt().copysign(slope))
  near = 2.0 * gap / pivot
  if near > least_distance and @spans(origin + heading * near) { return near }
  if @curvature == 0.0 { return none }
  far = pivot / @curvature
  if far > least_distance and @spans(origin + heading * far) { far } else { none }
}

// Whether a point of the whole circle is between the arc's ends. The slack leaves no crack where
// two arcs join.
fn Arc.spans(self, point: Vector) -> Bool {
  (point - @middle).length() <= (@to - @middle).length() + 1e-9
}

// Whether a point of the arc is within a hair of either end.
pub fn Arc.ends_at(self, point: Vector) -> Bool {
  (point - @middle).length() > (@to - @middle).length() - 10.0 * least_distance
}

// Points along the arc, in order, for drawing it.
pub fn Arc.points(self, steps: Int) -> List<Vector> {
  require steps > 0

  List.filled_by(steps + 1, step => {
    aside = (@to - @from) * (F64(step) / F64(steps) - 0.5)
    bend = @curvature * aside.dot(aside)
    @middle + aside - @outward * (bend / (1.0 + (1.0 - @curvature * bend).sqrt()))
  })
}
