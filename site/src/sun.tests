import ./lens { Lens, first_place, highest, last_place }

test "the sun rises in the east, is overhead at noon and sets in the west" {
  expect [angle_at(300.0), angle_at(510.0), angle_at(720.0), angle_at(1140.0)]
    == [-90.0, -45.0, 0.0, 90.0]
  expect [minute_at(-90.0), minute_at(-45.0), minute_at(90.0)] == [300, 510, 1140]
  expect rays_at(400.0).all(ray => ray.heading.x > 0.0 and ray.heading.y < 0.0)
}

test "at noon, ten meters of ground get twenty warmth in a tick" {
  above = rays_at(720.0).filter(ray => 30.0 <= ray.origin.x < 40.0)
  expect above.sum(ray => ray.energy) == 20 * sparks_per_warmth
}

test "the sun on the horizon has two fifths of its strength" {
  expect rays_at(300.0)[0].energy * 5 == rays_at(720.0)[0].energy * 2
}

test "thirty degrees up, the sun has 0.4 + 0.6 sqrt(0.5) of its strength" {
  expect rays_at(440.0)[0].energy == 330
}

// The prover can't follow a sine, so this also tries the guard on a Heading with every sun there
// is.
test "at every minute, the rays are parallel, evenly spaced and no stronger than a full sun" {
  for minute in sunrise..sunset {
    rays = rays_in_tick(minute)
    expect rays[0].heading.length().is_near(1.0, 1e-12) and 160 <= rays[0].energy <= 400
    expect every i in 1..rays.size {
      gap = rays[i].heading.cross(rays[i].origin - rays[i - 1].origin)
      gap.is_near(0.2, 1e-9) and rays[i] == Ray { ..rays[0], origin: rays[i].origin }
    }
  }
}

test "the sunlight reaches a lens in the furthest corner of the sky" {
  corner = Vector(F64(each(first_place, last_place)), F64(highest))
  expect Lens.all.all(it => (corner - sky_center).length() + F64(it.swing()) < F64(sky_radius))
}

test "all day, a ray sets out beyond each far corner of the town and its sky, and passes it" {
  corner = each(Vector(0.0, 0.5), Vector(120.0, 0.5), Vector(-2.0, 52.0), Vector(122.0, 52.0))
  for minute in sunrise..sunset by tick {
    expect rays_in_tick(minute).any(ray => {
      ray.heading.cross(corner - ray.origin).abs() < 0.101
        and ray.heading.dot(corner - ray.origin) > 0.0
    })
  }
}

expect clock(365) == "06:05"
expect rays_in_tick(718) == rays_at(719.0) and rays_in_tick(sunset).is_empty()
