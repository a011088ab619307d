// What happens to a ray at one surface between air and glass.
import ./vector { Vector }

// Energy is counted in whole sparks, so that no rounding can add to it.
pub type Sparks = Int where it >= 0

// A part of something, in thousandths.
pub type Share = Int where 0 <= it <= 1000

pub fn dimmed(energy: Sparks, share: Share) -> Sparks {
  claim result <= energy
  claim if share == 1000 { result == energy }

  energy * share / 1000
}

spec fn is_direction(v: Vector) -> Bool {
  v.x.abs() <= 1.001 and v.y.abs() <= 1.001 and (v.x * v.x + v.y * v.y - 1.0).abs() <= 1e-9
}

// The ray's direction beyond the surface, or none if it's too slanted to get through. `normal`
// points to the far side, and `from` and `into` are the two refractive indexes.
pub fn refract(heading: Vector, normal: Vector, from: F64, into: F64) -> Vector? {
  require 1.0 <= from <= 2.0, 1.0 <= into <= 2.0

  spec is_ray = is_direction(heading) and is_direction(normal)

  // This is Snell's law.
  claim if is_ray and result is some(bent) {
    (into * normal.cross(bent) - from * normal.cross(heading)).abs() <= 1e-6
  }

  // The answer is a direction, and it goes on through the surface.
  claim if is_ray and result is some(bent) { (bent.dot(bent) - 1.0).abs() <= 1e-6 }
  claim if is_ray and result is some(bent) { bent.dot(normal) >= -1e-6 }

  // A ray is turned back only at the critical angle or beyond it.
  claim if is_ray and result is none { (from * normal.cross(heading)).abs() >= into - 1e-6 }

  sine = normal.cross(heading) * from / into
  if sine.abs() >= 1.0 { return none }
  cosine = (1.0 - sine * sine).sqrt()
  normal * cosine + normal.turned() * sine
}

pub fn reflect(heading: Vector, normal: Vector) -> Vector {
  heading - normal * (2.0 * heading.dot(normal))
}

// How much unpolarized light gets through a surface, by Fresnel's equations. The cosines are of the
// ray's angles to the normal, before and after.
pub fn transmitted(cosine_in: F64, cosine_out: F64, from: F64, into: F64) -> Share {
  across = (from * cosine_in - into * cosine_out) / (from * cosine_in + into * cosine_out)
  along = (from * cosine_out - into * cosine_in) / (from * cosine_out + into * cosine_in)
  reflected = (across * across + along * along) / 2.0
  (1000.0 * (1.0 - reflected)).round().to_int_clamped(0, 1000)
}
