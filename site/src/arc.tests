const down = Vector(0.0, -1.0)

// This is the top of a circle of radius 5, whose center is at (0, -3).
const dome = Arc(Vector(-4.0, 0.0), Vector(4.0, 0.0), bulge: 2.0)

fn distance(arc: Arc, origin: Vector, heading: Vector) -> Text? {
  arc.distance_along(origin, heading).map(meters => meters.to_fixed(3))
}

test "a ray meets a curved arc on its circle, where the normal points away from the center" {
  expect distance(dome, Vector(3.0, 10.0), down) == "9.000"
  expect (dome.normal_at(Vector(3.0, 1.0)) - Vector(0.6, 0.8)).length() < 1e-12
}

test "the rest of the circle isn't there" {
  expect distance(dome, Vector(4.5, 10.0), down) is none
  expect distance(dome, Vector(0.0, 1.0), down) is none
  expect distance(dome, Vector(0.0, -20.0), -down) == "22.000"
}

test "a ray that crosses an arc twice meets the nearer point, and then the further" {
  west = Vector(1.0, 0.0)
  expect distance(dome, Vector(-10.0, 1.0), west) == "7.000"
  expect distance(dome, Vector(-3.0, 1.0), west) == "6.000"
}

test "an arc may be flat or hollow" {
  flat = Arc(Vector(-4.0, 0.0), Vector(4.0, 0.0))
  expect distance(flat, Vector(3.0, 10.0), down) == "10.000"
  expect distance(flat, Vector(-9.0, 1.0), Vector(1.0, 0.0)) is none
  expect distance(Arc(flat.from, flat.to, bulge: -2.0), Vector(3.0, 10.0), down) == "11.000"
}

test "the points that are drawn lie on the circle that rays meet" {
  points = dome.points(8)
  expect points.all(point => (point - Vector(0.0, -3.0)).length().is_near(5.0, 1e-12))
  expect (points[0] - dome.from).length() < 1e-12 and (points[8] - dome.to).length() < 1e-12
}
