import ./lens { Mount }
import ./sun { Minute, noon }
import ./vector { Vector }

const cold = Reading { minute: 0 }

fn shine_at(minute: Int, mounts: [Mount], before: Reading = cold) -> Reading {
  shine(Scene(mounts), sun.rays_at(F64(minute)), minute, before)
}

test "at noon, each building gets a full sun for each meter of its width" {
  expect shine_at(noon, []).energy == Building.all.map(building => building.width * 2000)
}

test "a lens warms one building with light that it takes from its neighbor" {
  reading = shine_at(noon, [Mount { lens: :left_reader, place: 77, height: 30, curve: 50 }])

  // The lens shades three meters of the inn, and lets through about 92% of twenty meters.
  expect reading.energy_of(:inn) == 6 * 2000
  expect 36_000 < reading.energy_of(:bakery) < 36_900
}

test "only a thatched roof heats up, and not its walls or a tiled roof" {
  reading = shine_at(noon, [])
  expect (reading.thatch_heat(:inn), reading.thatch_heat(:bakery)) == (2000, 0)

  at_wall = Ray { origin: Vector(0.0, 1.0), heading: Vector(1.0, 0.0), energy: 500 }
  warmed = shine(Scene([]), [at_wall], noon, cold)
  expect (warmed.energy_of(:barn), warmed.thatch_heat(:barn)) == (500, 0)
}

test "thatch settles at one sun of heat, and cools in the dark" {
  var reading = cold
  for _ in 0..60 { reading = shine_at(noon, [], before: reading) }
  expect reading.thatch_heat(:inn) == one_sun_of_heat
  expect shine(Scene([]), [], noon, reading).thatch_heat(:inn) == 10_000
}

test "a lens brings the town no more extra light than fits through it" (
  mount: Mount,
  minute: Minute,
) {
  extra = shine_at(minute, [mount]).energy.sum() - shine_at(minute, []).energy.sum()
  expect extra <= mount.lens.width * full_sun
}
