const up = Vector(0.0, 1.0)

fn bent_angle(degrees: F64, from: F64, into: F64) -> Text? {
  refract(Vector.leaning(degrees), up, from, into).map(bent => bent.lean().to_fixed(2))
}

test "a ray bends toward the normal going into glass, and away from it coming out" {
  expect bent_angle(0.0, 1.0, 1.5) == "0.00"
  expect bent_angle(30.0, 1.0, 1.5) == "19.47"
  expect bent_angle(-60.0, 1.0, 1.5) == "-35.26"
  expect bent_angle(30.0, 1.5, 1.0) == "48.59"
}

test "past the critical angle of 41.8 degrees, a ray is reflected back into the glass" {
  expect bent_angle(41.7, 1.5, 1.0) is not none
  expect bent_angle(41.9, 1.5, 1.0) is none
  expect reflect(Vector(0.8, 0.6), up) == Vector(0.8, -0.6)
}

test "rounding doesn't build up in a ray that's reflected again and again" {
  var heading = Vector(0.8, 0.6)
  for _ in 0..10_000 { heading = reflect(heading, up * (1.0 + 4e-13)) }
  expect heading.length().is_near(1.0, 1e-12)
}

test "a surface reflects 4% of the light that meets it squarely, and more at a slant" {
  expect transmitted(1.0, 1.0, 1.0, 1.5) == 960
  expect transmitted(1.0, 1.0, 1.5, 1.0) == 960
  expect transmitted(0.5, 0.8165, 1.0, 1.5) == 911
  expect transmitted(0.0, 0.7454, 1.0, 1.5) == 0
}

expect dimmed(400, 960) == 384
