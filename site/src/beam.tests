import ./heat { Reading }
import ./lens { Mount }
import ./rigs { rig_of, solution, through_a_pane }

fn figures_of(beam: Beam, building: Building) -> Text? {
  beam.rows[Int(building)].figures().map(it => "{it.warmth} at {sun.clock(it.strongest)}")
}

test "Monday's right reader lights the inn and the bakery, where the earlier of two ticks wins" {
  beam = Beam(rig_of(:monday, solution(:monday)), :right_reader)
  expect figures_of(beam, :barn) is none
  expect figures_of(beam, :inn) == "1705 at 13:42"
  expect figures_of(beam, :bakery) == "1941 at 11:52"

  bakery = beam.rows[Int(Building.bakery)].energy
  expect bakery[(11 * 60 + 52 - sunrise) / tick] == bakery[(11 * 60 + 54 - sunrise) / tick]
}

test "light that goes through two lenses belongs to both" {
  rig = rig_of(:friday, through_a_pane())
  expect figures_of(Beam(rig, :right_reader), :beekeeper) == "720 at 09:36"
  expect figures_of(Beam(rig, :monocle), :beekeeper) == "1715 at 09:36"
}

fn row_with(lights: [(Int, Int)]) -> Row {
  var energy: List<Sparks> = List.filled(ticks_in_day, 0)
  for (i, light) in lights { energy[i] = light }
  Row { building: :inn, energy }
}

test "a row has figures from exactly one warmth, and its strongest tick goes by exact amounts" {
  expect row_with([]).figures() is none
  expect row_with([(3, 500), (9, 499)]).figures() is none
  expect row_with([(0, 500), (9, 500)]).figures() == Figures { warmth: 1, strongest: 300 }
  expect row_with([(0, 999), (419, 1000)]).figures() == Figures { warmth: 1, strongest: 1138 }
}

// A plain model, which tells a lens's rays by where they turn. No other glass is within its swing.
fn modeled(mounts: [Mount], mount: Mount, building: Building, minute: Int) -> Int {
  scene = Scene(mounts)
  sun.rays_in_tick(minute)
    .map(ray => scene.trace(ray))
    .filter(
      path => path.landing.surface == :roof(building) or path.landing.surface == :wall(building)
    )
    .filter(
      path => path.legs[1..].any(
        leg => (leg.from - mount.pivot()).length() <= F64(mount.lens.swing())
      )
    )
    .sum(path => path.landing.energy)
}

fn check_tick(rig: Rig, mount: Mount, minute: Minute) {
  reading = heat.shine(Scene(rig.mounts), sun.rays_in_tick(minute), minute, Reading { minute })
  for i, light in light_in_tick(rig, mount.lens, minute) {
    expect light == modeled(rig.mounts, mount, Building.all[i], minute)
    expect light <= reading.energy[i]
  }
}

test "in any rig, a lens has just the rays that turned in it" (mounts: [Mount; 8], minute: Minute) {
  var rig = Rig(:saturday)
  for wanted in mounts {
    if rig.nearest_room(wanted) is some(mount) { _ = rig.put(mount) }
  }

  check_tick(rig, rig.mounts[minute % rig.mounts.size], minute)
}

test "so has each of Saturday's, all day" {
  rig = rig_of(:saturday, solution(:saturday))
  for mount in rig.mounts {
    for minute in sunrise..sun.sunset by 62 { check_tick(rig, mount, minute) }
  }
}
