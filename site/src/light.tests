fn from_above(mounts: [Mount], x: F64) -> Trace {
  Scene(mounts).trace(Ray { origin: Vector(x, 90.0), heading: Vector(0.0, -1.0), energy: 1000 })
}

fn last_heading(path: Trace) -> Vector {
  leg = path.legs[path.legs.size - 1]
  (leg.to - leg.from).unit()
}

test "with no lenses, a ray lands whole on the first thing in its way" {
  expect from_above([], 75.0).landing
    is Landing { surface: :roof(:bakery), energy: 1000, lens: none, .. }
  expect from_above([], 85.0).landing.surface == :ground

  level = Ray { origin: Vector(-20.0, 2.0), heading: Vector(1.0, 0.0), energy: 1000 }
  expect Scene([]).trace(level).landing.surface == :wall(:barn)
  expect Scene([]).trace(Ray { ..level, origin: Vector(-20.0, 12.0) }).landing.surface == :sky
}

test "a flat pane shifts a ray sideways without turning it" {
  path = from_above([Mount { lens: :left_reader, place: 85, height: 30, tilt: 45, curve: 0 }], 85.0)

  // For half a meter of glass at 45 degrees, that's 0.5 sin(45 - 28.13) / cos(28.13).
  expect (path.landing.point.x - 85.0).to_fixed(3) == "-0.165"
  expect last_heading(path).x.abs() < 1e-12
}

test "each face takes 4%, and smoked glass takes 30% more" {
  pane = Mount { lens: :left_reader, place: 85, height: 30, curve: 0 }
  expect from_above([pane], 85.0).legs.map(leg => leg.energy) == [1000, 960, 921]
  expect from_above([Mount { ..pane, lens: :smoked }], 85.0).legs.map(leg => leg.energy)
    == [1000, 672, 451]
}

test "a lens has the focal length that the lensmaker's equation gives" {
  // The radii are 34.08 m and -34.08 m, and the glass is 3.5 m and 0.5 m thick.
  (curve, focal_length) = each((50, "34.68"), (-50, "-34.00"))
  heading =
    last_heading(from_above([Mount { lens: :left_reader, place: 85, height: 40, curve }], 85.01))
  expect (0.01 * heading.y / heading.x).to_fixed(2) == focal_length
}

test "a flat half-moon is a prism, which turns light toward its thick side" {
  // Its faces are 24.68 degrees apart.
  (lens, degrees) = each((Lens.east_moon, "-18.3"), (Lens.west_moon, "18.3"))
  heading = last_heading(from_above([Mount { lens, place: 85, height: 40, curve: 0 }], 85.0))
  expect heading.x.asin().to_degrees().to_fixed(1) == degrees
}

test "a lens that's edge on to the sun stops light with its rim" {
  mount = Mount { lens: :monocle, place: 67, height: 30, tilt: 90 }
  expect from_above([mount], 67.0).landing.surface == :rim
}

test "a ray goes through one lens and then the next, whichever was mounted first" {
  upper = Mount { lens: :left_reader, place: 67, height: 45 }
  lower = Mount { lens: :right_reader, place: 67, height: 23 }
  path = from_above(each([upper, lower], [lower, upper]), 67.0)
  expect path.legs.map(leg => leg.energy) == [1000, 960, 921, 884, 848]
  expect path.landing.lens == :right_reader
}

test "every surface is inside the circle by which rays skip it" (mount: Mount) {
  for solid in Scene([mount]).solids {
    points = solid.sides.flat_map(side => side.arc.points(20))
    expect points.all(point => (point - solid.center).length() <= solid.radius + 1e-9)
  }
}
