// What happens to a ray at one surface between air and glass.
import ./vector { Vector }

// Energy is counted in whole sparks, so that no rounding can add to it.
pub type Sparks = Int where it >= 0

// A part of something, in thousandths.
pub type Share = Int where 0 <= it <= 1000

pub fn dimmed(energy: Sparks, share: Share) -> Sparks {
  claim result <= energy
  claim if share == 1000 { result == energy }

  energy * share / 1000
}

// The way that a ray goes, and the way that a surface faces. A bent ray's heading is made from the
// normal, so that has to be the more exact of the two.
pub type Heading = Vector where it.is_unit(1e-9)
pub type Normal = Vector where it.is_unit(1e-12)

// Snell's law, to a millionth, for a ray that goes on through the surface.
pub spec fn is_refraction(
  before: Vector,
  after: Vector,
  normal: Vector,
  from: F64,
  into: F64,
) -> Bool {
  (into * normal.cross(after) - from * normal.cross(before)).abs() <= 1e-6
    and after.dot(normal) >= -1e-6
}

// Whether a ray meets the surface at the critical angle or beyond it.
pub spec fn is_too_slanted(heading: Vector, normal: Vector, from: F64, into: F64) -> Bool {
  (from * normal.cross(heading)).abs() >= into - 1e-6
}

// A mirrored ray keeps its course along the surface, and reverses its course through it.
pub spec fn is_reflection(before: Vector, after: Vector, normal: Vector) -> Bool {
  (normal.cross(after) - normal.cross(before)).abs() <= 1e-6
    and (after.dot(normal) + before.dot(normal)).abs() <= 1e-6
}

// The ray's direction beyond the surface, or none if it's too slanted to get through. `normal`
// points to the far side, and `from` and `into` are the two refractive indexes.
pub fn refract(heading: Heading, normal: Normal, from: F64, into: F64) -> Vector? {
  require 1.0 <= from <= 2.0, 1.0 <= into <= 2.0

  claim if result is some(bent) { is_refraction(heading, bent, normal, from, into) }
  claim if result is none { is_too_slanted(heading, normal, from, into) }

  // The answer will do as a Heading at the next surface.
  claim if result is some(bent) { bent.is_unit(1e-9) }

  sine = normal.cross(heading) * from / into
  if sine.abs() >= 1.0 { return none }
  slanting(normal, sine)
}

// The direction whose angle to the normal has this sine.
fn slanting(normal: Normal, sine: F64) -> Vector {
  require sine.abs() < 1.0

  claim (normal.cross(result) - sine).abs() <= 1e-8
  claim result.dot(normal) >= -1e-7
  claim result.is_unit(1e-9)

  cosine = (1.0 - sine * sine).sqrt()
  slanted = normal * cosine + normal.turned() * sine
  prove (slanted.dot(slanted) - 1.0).abs() <= 1e-9
  proof parts_are_small(slanted)
  slanted
}

pub fn reflect(heading: Heading, normal: Normal) -> Vector {
  claim is_reflection(heading, result, normal)
  claim result.is_unit(1e-9)

  // This is rescaled so that rounding can't build up in a ray that's reflected again and again.
  image = mirrored(heading, normal)
  proof rescaling_hardly_turns(image, normal)
  image.unit()
}

fn mirrored(heading: Heading, normal: Normal) -> Vector {
  claim (normal.cross(result) - normal.cross(heading)).abs() <= 1e-7
  claim (result.dot(normal) + heading.dot(normal)).abs() <= 1e-7
  claim result.is_unit(2e-9)

  image = heading - normal * (2.0 * heading.dot(normal))
  proof parts_are_small(image)
  image
}

// How much unpolarized light gets through a surface, by Fresnel's equations. The cosines are of the
// ray's angles to the normal, before and after.
pub fn transmitted(cosine_in: F64, cosine_out: F64, from: F64, into: F64) -> Share {
  across = (from * cosine_in - into * cosine_out) / (from * cosine_in + into * cosine_out)
  along = (from * cosine_out - into * cosine_in) / (from * cosine_out + into * cosine_in)
  reflected = (across * across + along * along) / 2.0
  (1000.0 * (1.0 - reflected)).round().to_int_clamped(0, 1000)
}

proof fn parts_are_small(v: Vector) {
  require (v.dot(v) - 1.0).abs() <= 2e-9, v.x.abs() <= 10.0, v.y.abs() <= 10.0
  claim v.x.abs() <= 1.001 and v.y.abs() <= 1.001
}

proof fn rescaling_hardly_turns(v: Vector, normal: Normal) {
  require v.is_unit(2e-9)
  claim v.unit().is_unit(1e-9)
  claim (normal.cross(v.unit()) - normal.cross(v)).abs() <= 5e-8
  claim (v.unit().dot(normal) - v.dot(normal)).abs() <= 5e-8

  prove (v.length() - 1.0).abs() <= 3e-9
  prove (v.unit().x - v.x).abs() <= 4e-9
  prove (v.unit().y - v.y).abs() <= 4e-9
  prove (v.unit().dot(v.unit()) - 1.0).abs() <= 1e-12

  parts_are_small(v.unit())
}
