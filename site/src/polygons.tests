// A slow model that checks a ray's path. It knows the lenses and the town only as polygons of many
// edges, and shares none of the code that finds a surface or bends a ray.
import ./arc { Arc }
import ./lens { Lens, Mount }
import ./light { Leg, Scene, Surface, Trace }
import ./rig { Rig }
import ./rigs { solution }
import ./sun { Minute, Ray, sunrise, sunset }
import ./town { Building }
import ./vector { Vector }

data Edge { from: Vector, to: Vector, surface: Surface }

// `lens` is none for a building.
data Polygon { edges: List<Edge>, lens: Lens? }

fn edges_of(arcs: [Arc], surface: Surface) -> List<Edge> {
  arcs.flat_map(arc => {
    // The ends are the arc's own, so that rounding leaves no crack between one arc and the next.
    steps = if arc.curvature == 0.0 { 1 } else { 400 }
    corners = [arc.from] + arc.points(steps)[1..steps] + [arc.to]
    List.filled_by(corners.size - 1, i => Edge { from: corners[i], to: corners[i + 1], surface })
  })
}

fn polygons_of(mounts: [Mount]) -> List<Polygon> {
  lenses = mounts.map(mount => {
    glass = mount.glass()
    faces = edges_of([glass.front, glass.back], :face(mount.lens))
    Polygon { edges: faces + edges_of([glass.east_rim, glass.west_rim], :rim), lens: mount.lens }
  })

  buildings = Building.all.map(it => {
    Polygon {
      edges: edges_of(it.walls(), :wall(it)) + edges_of(it.roofline(), :roof(it)),
      lens: none,
    }
  })

  lenses + buildings
}

fn Polygon.holds(self, point: Vector) -> Bool {
  crossings = @edges.count(edge => {
    (a, b) = (edge.from, edge.to)
    (a.y > point.y) != (b.y > point.y)
      and point.x < a.x + (b.x - a.x) * (point.y - a.y) / (b.y - a.y)
  })

  crossings % 2 == 1
}

fn Edge.distance_to(self, point: Vector) -> F64 {
  along = @to - @from
  part = ((point - @from).dot(along) / along.dot(along)).clamp(0.0, 1.0)
  (@from + along * part - point).length()
}

// Whether the line from `from` to `to` has the two points on opposite sides.
fn parts(from: Vector, to: Vector, one: Vector, other: Vector) -> Bool {
  (to - from).cross(one - from) * (to - from).cross(other - from) < 0.0
}

// An edge is a chord of the true curve, so a leg may cut the one that it begins or ends beside.
fn Edge.is_skipped_by(self, leg: Leg) -> Bool {
  parts(leg.from, leg.to, @from, @to)
    and parts(@from, @to, leg.from, leg.to)
    and min(@distance_to(leg.from), @distance_to(leg.to)) > 1e-3
}

fn index_along(polygons: [Polygon], leg: Leg) -> F64 {
  for polygon in polygons {
    if polygon.lens is some(lens) and polygon.holds((leg.from + leg.to) / 2.0) { return lens.index }
  }

  1.0
}

// How much light gets through a face, by the form of Fresnel's equations that takes the two angles.
fn fresnel(before: Vector, after: Vector) -> F64 {
  normal = (after - before).unit()
  (a, b) = (normal.cross(before.unit()).abs().asin(), normal.cross(after.unit()).abs().asin())
  if a < 1e-6 {
    square_on = (after.length() - before.length()) / (after.length() + before.length())
    return 1.0 - square_on * square_on
  }

  (across, along) = ((a - b).sin() / (a + b).sin(), (a - b).tan() / (a + b).tan())
  1.0 - (across * across + along * along) / 2.0
}

type Turn = through(Lens) | mirrored

fn check_turn(polygons: [Polygon], leg: Leg, next: Leg) -> Turn {
  edge = polygons
      .flat_map(polygon => polygon.edges.filter(it => it.distance_to(leg.to) < 1e-4))
      .first_where(it => it.surface is :face(_))
    else panic("the ray turned where there's no face")
  :face(lens) = edge.surface else never
  expect next.from == leg.to

  // Snell's law says that the index times the heading is the same along the surface, on both sides.
  (from, into) = (index_along(polygons, leg), index_along(polygons, next))
  (before, after) = ((leg.to - leg.from).unit() * from, (next.to - next.from).unit() * into)
  along = (edge.to - edge.from).unit()
  expect (after - before).dot(along).abs() < 0.005

  if from == into {
    // A mirrored ray keeps that law too, so it has to be in the glass, and too slanted to get out.
    expect from == lens.index and before.dot(along).abs() > 1.0 - 0.005
    expect (after + before).cross(along).abs() < 0.01 and next.energy == leg.energy
    return :mirrored
  }

  expect min(from, into) == 1.0 and max(from, into) == lens.index
  passed = F64(leg.energy) * fresnel(before, after) * F64(lens.clarity) / 1000.0
  expect passed - 2.5 <= F64(next.energy) <= passed + 0.5
  :through(lens)
}

fn check_path(polygons: [Polygon], path: Trace) -> List<Turn> {
  for leg in path.legs {
    expect not polygons.any(polygon => polygon.edges.any(edge => edge.is_skipped_by(leg)))
    expect leg.to.y > -1e-9
  }

  last = path.legs[path.legs.size - 1]
  expect match path.landing.surface {
    :ground => last.to.y < 1e-9
    :sky => (last.to - last.from).length() > 399.0
    else => polygons.any(
      polygon => polygon.edges.any(
        edge => edge.surface == path.landing.surface and edge.distance_to(last.to) < 1e-3
      )
    )
  }

  List.filled_by(path.legs.size - 1, i => check_turn(polygons, path.legs[i], path.legs[i + 1]))
}

// Tenths of a meter to one side of the lens's pivot.
type Aside = Int where -110 <= it <= 110

test "a ray turns only on the glass's outline, and there by Snell's law" (
  mount: Mount,
  minute: Minute,
  aside: Aside,
) {
  to_sun = Vector.leaning(sun.angle_at(F64(minute)))
  origin = mount.pivot() + to_sun * 15.0 + to_sun.turned() * (F64(aside) / 10.0 + 0.013)
  _ = check_path(
    polygons_of([mount]),
    Scene([mount]).trace(Ray { origin, heading: -to_sun, energy: 1000 }),
  )
}

// Checks one in twenty of a tick's rays, and gives the turns that each one took.
fn check_sunlight(mounts: [Mount], minute: Minute) -> List<List<Turn>> {
  (polygons, scene, rays) = (polygons_of(mounts), Scene(mounts), sun.rays_in_tick(minute))
  rays.chunks(20).map(part => check_path(polygons, scene.trace(part[minute % part.size])))
}

test "sunlight takes a lawful path through any rig" (mounts: [Mount; 8], minute: Minute) {
  var rig = Rig(:saturday)
  for wanted in mounts {
    if rig.nearest_room(wanted) is some(mount) { _ = rig.put(mount) }
  }

  _ = check_sunlight(rig.mounts, minute)
}

test "so it does all day through the whole drawer, where some is mirrored or meets two glasses" {
  var paths = List<List<Turn>>()
  for minute in sunrise..sunset by 31 { paths.append(check_sunlight(solution(:saturday), minute)) }
  expect paths.any(turns => turns.has(:mirrored))
  expect paths.any(turns => turns.has(:through(:west_moon)) and turns.has(:through(:left_reader)))
}

test "a sunbeam that falls exactly on a lens's corner isn't bent by glass that it never entered" {
  // In the tick from 11:59 the rays are upright, and two of them fall on this lens's top corners.
  mounts = [Mount { lens: :left_reader, place: 85, height: 30, tilt: 90, curve: -55 }]
  rays = sun.rays_in_tick(719).filter(ray => (ray.origin.x - 85.0).abs().is_near(1.9, 1e-9))
  paths = rays.map(ray => Scene(mounts).trace(ray))
  expect paths.map(path => path.landing.surface) == [:rim, :rim]
  expect paths.all(path => check_path(polygons_of(mounts), path).is_empty())
}

test "a ray that's aimed at a corner takes a lawful path" (mount: Mount, minute: Minute) {
  (glass, polygons) = (mount.glass(), polygons_of([mount]))
  to_sun = Vector.leaning(sun.angle_at(F64(minute)))
  for corner in [glass.front.from, glass.front.to, glass.back.from, glass.back.to] {
    ray = Ray { origin: corner + to_sun * 30.0, heading: -to_sun, energy: 1000 }
    _ = check_path(polygons, Scene([mount]).trace(ray))
  }
}
