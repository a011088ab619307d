// Follows a ray from the sun, through whatever glass it meets, to where it ends.
import ./arc { Arc }
import ./lens { Lens, Mount }
import ./optics { Heading, Normal, Sparks, is_reflection, is_refraction, is_too_slanted }
import ./sun { Ray }
import ./town { Building, building_count }
import ./vector { Vector }

// A ray that's still bouncing about inside a lens after this many legs is absorbed there.
const most_legs = 24

// A ray that meets nothing in this many meters has left for the sky.
const horizon = 400.0

pub type Surface = face(Lens) | rim | roof(Building) | wall(Building) | ground | sky

pub fn Surface.building(self) -> Building? {
  match self {
    :roof(building) | :wall(building) => building
    else => none
  }
}

// A building or a lens. It fits inside its circle, so most rays can pass it with one quick test.
data Solid { center: Vector, radius: F64, sides: List<Side> }
data Side { arc: Arc, surface: Surface }

// A lens's corners are brass. Otherwise a ray that came at a corner from beside the rim would meet
// the face from behind, and be bent as if it were leaving glass that it had never entered.
fn Side.surface_at(self, point: Vector) -> Surface {
  claim result == @surface or (result == :rim and @surface is :face(_) and @arc.ends_at(point))

  if @surface is :face(_) and @arc.ends_at(point) { :rim } else { @surface }
}

// Everything that stands in the light's way.
pub type Scene { solids: List<Solid> }

spec fn Solid.is_glass_of(self, mount: Mount) -> Bool {
  glass = mount.glass()
  identical(@sides.map(side => (side.arc, side.surface)), [
    (glass.front, Surface.face(mount.lens)),
    (glass.back, Surface.face(mount.lens)),
    (glass.east_rim, Surface.rim),
    (glass.west_rim, Surface.rim),
  ])
}

pub fn Scene.new(mounts: [Mount]) -> Scene {
  // It has each mount's own glass, then each building, and nothing else.
  claim result.solids.size == mounts.size + building_count
  claim every i, mount in mounts { result.solids[i].is_glass_of(mount) }
  claim every i, building in Building.all {
    every side in result.solids[mounts.size + i].sides { side.surface.building() == building }
  }

  Scene { solids: mounts.map(solid_lens) + Building.all.map(solid_building) }
}

fn solid_lens(mount: Mount) -> Solid {
  glass = mount.glass()
  faces = [glass.front, glass.back].map(arc => Side { arc, surface: :face(mount.lens) })
  rims = [glass.east_rim, glass.west_rim].map(arc => Side { arc, surface: :rim })
  Solid { center: mount.pivot(), radius: F64(mount.lens.swing()), sides: faces + rims }
}

fn solid_building(building: Building) -> Solid {
  walls = building.walls().map(arc => Side { arc, surface: :wall(building) })
  roof = building.roofline().map(arc => Side { arc, surface: :roof(building) })
  Solid {
    center: Vector(building.middle(), building.ridge / 2.0),
    radius: F64(building.width).hypot(building.ridge) / 2.0,
    sides: walls + roof,
  }
}

data Hit { distance: F64, surface: Surface, outward: Vector = Vector(0.0, 1.0) }

spec fn Solid.is_missed_by(self, ray: Ray) -> Bool {
  (ray.heading.cross(@center) - ray.heading.cross(ray.origin)).abs() > @radius
}

spec fn is_hit_on(side: Side, ray: Ray, hit: Hit) -> Bool {
  point = ray.origin + ray.heading * hit.distance
  hit.surface == side.surface_at(point)
    and identical(side.arc.distance_along(ray.origin, ray.heading), some(hit.distance))
    and identical(hit.outward, side.arc.normal_at(point))
}

// No ray stops short in the air: it comes down to the ground, or is still aloft after 400 meters.
spec fn is_ground_or_sky(ray: Ray, hit: Hit) -> Bool {
  if ray.origin.y + ray.heading.y * 400.0 < 0.0 {
    hit.surface == :ground and identical(hit.distance, -ray.origin.y / ray.heading.y)
  } else {
    hit.surface == :sky and hit.distance == 400.0
  }
}

fn Scene.first_hit(self, ray: Ray) -> Hit {
  // It's one of the scene's sides, with that side's own normal, unless it's the ground or the sky.
  claim is_ground_or_sky(ray, result) or any solid in @solids {
    any side in solid.sides { is_hit_on(side, ray, result) }
  }

  // No side is met sooner, of any solid whose circle the ray's line crosses.
  claim every solid in @solids {
    solid.is_missed_by(ray) or every side in solid.sides {
      if side.arc.distance_along(ray.origin, ray.heading) is some(distance) {
        distance >= result.distance
      }
    }
  }

  var hit = Hit { distance: horizon, surface: :sky }
  if ray.origin.y + ray.heading.y * horizon < 0.0 {
    hit = Hit { distance: -ray.origin.y / ray.heading.y, surface: :ground }
  }

  for solid in @solids {
    if (ray.heading.cross(solid.center) - ray.heading.cross(ray.origin)).abs() > solid.radius {
      continue
    }

    for side in solid.sides {
      distance = side.arc.distance_along(ray.origin, ray.heading) else continue
      if distance >= hit.distance { continue }
      point = ray.origin + ray.heading * distance
      hit = Hit { distance, surface: side.surface_at(point), outward: side.arc.normal_at(point) }
    }
  }

  hit
}

// Whether a ray may turn from one heading to the other at a face of this lens. It goes between the
// air and that lens's glass by Snell's law, and is mirrored only if it's too slanted to.
spec fn is_lawful_turn(before: Vector, after: Vector, outward: Vector, lens: Lens) -> Bool {
  (normal, from, into) = if before.dot(outward) < 0.0 {
    (-outward, 1.0, lens.index)
  } else {
    (outward, lens.index, 1.0)
  }

  is_refraction(before, after, normal, from, into)
    or (is_too_slanted(before, normal, from, into) and is_reflection(before, after, normal))
}

// The ray that goes on from a lens's face. What the face reflects of a ray that does get through is
// too faint to follow, and is lost.
fn cross_face(ray: Ray, point: Vector, outward: Normal, lens: Lens) -> Ray {
  claim result.energy <= ray.energy
  claim identical(result.origin, point)
  claim is_lawful_turn(ray.heading, result.heading, outward, lens)

  is_entering = ray.heading.dot(outward) < 0.0
  (normal, from, into) = if is_entering {
    (-outward, 1.0, lens.index)
  } else {
    (outward, lens.index, 1.0)
  }

  heading = optics.refract(ray.heading, normal, from, into) else return Ray {
    origin: point,
    heading: optics.reflect(ray.heading, normal),
    energy: ray.energy,
  }

  share = optics.transmitted(ray.heading.dot(normal), heading.dot(normal), from, into)
  energy = optics.dimmed(optics.dimmed(ray.energy, share), lens.clarity)
  Ray { origin: point, heading, energy }
}

// A straight stretch of a ray's path, and the surface that it ends on.
pub data Leg { from: Vector, heading: Heading, to: Vector, energy: Sparks, surface: Surface }

// Where a path ends, with how much energy, and the last lens that it met.
pub data Landing { surface: Surface, point: Vector, energy: Sparks, lens: Lens? }

pub data Trace { legs: List<Leg>, landing: Landing }

spec fn Scene.hit_by(self, leg: Leg) -> Hit {
  @first_hit(Ray { origin: leg.from, heading: leg.heading, energy: leg.energy })
}

spec fn Scene.is_straight(self, leg: Leg) -> Bool {
  identical(leg.to, leg.from + leg.heading * @hit_by(leg).distance)
}

spec fn Scene.is_joined(self, leg: Leg, next: Leg) -> Bool {
  hit = @hit_by(leg)
  identical(next.from, leg.to)
    and hit.surface is :face(lens)
    and is_lawful_turn(leg.heading, next.heading, hit.outward, lens)
}

pub fn Scene.trace(self, sunbeam: Ray) -> Trace {
  // Lenses never add energy, either to what's drawn or to what's delivered.
  claim result.landing.energy <= sunbeam.energy
  claim every leg in result.legs { result.landing.energy <= leg.energy <= sunbeam.energy }
  claim every i in 1..result.legs.size { result.legs[i].energy <= result.legs[i - 1].energy }

  // It's credited to the lens at which it last turned, and only glass takes any energy away.
  claim (result.landing.lens is none) == (result.legs.size == 1)
  claim if result.landing.lens is some(lens) {
    @hit_by(result.legs[result.legs.size - 2]).surface == :face(lens)
  }

  claim if result.landing.lens is none { result.landing.energy == sunbeam.energy }

  // The path begins as the sunbeam, and each leg runs straight to the first thing in its way.
  claim result.legs.first() is some(first)
    and identical((first.from, first.heading), (sunbeam.origin, sunbeam.heading))
  claim every leg in result.legs { @is_straight(leg) }
  claim every leg in result.legs { leg.surface == @hit_by(leg).surface }

  // It turns only at a face, and there by that face's slope and that lens's glass.
  claim every i in 1..result.legs.size { @is_joined(result.legs[i - 1], result.legs[i]) }

  // It lands where its last leg ends, which is a face only if it's trapped.
  claim result.legs.last() is some(last)
    and identical(result.landing.point, last.to)
    and result.landing.surface == @hit_by(last).surface
    and result.landing.energy == last.energy
  claim if result.landing.surface is :face(_) { result.legs.size == 24 }

  var ray = sunbeam, legs = List<Leg>()
  var last_lens: Lens? = none
  loop {
    invariant if legs.last() is some(last) {
      identical(ray.origin, last.to)
        and @hit_by(last).surface is :face(met)
        and is_lawful_turn(last.heading, ray.heading, @hit_by(last).outward, met)
    }

    hit = @first_hit(ray)
    point = ray.origin + ray.heading * hit.distance
    legs.push(Leg {
      from: ray.origin,
      heading: ray.heading,
      to: point,
      energy: ray.energy,
      surface: hit.surface,
    })

    if hit.surface is :face(lens) and legs.size < most_legs {
      ray = cross_face(ray, point, hit.outward, lens)
      last_lens = lens
    } else {
      landing = Landing { surface: hit.surface, point, energy: ray.energy, lens: last_lens }
      return Trace { legs, landing }
    }
  }
}
