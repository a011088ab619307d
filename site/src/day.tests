import ./rigs { mount, rig_of, scorcher, solution, through_a_pane, whole_day }
import ./week { Weekday }

test "every puzzle can be won" {
  weekday = Weekday.all[each(0..Weekday.all.size)]
  expect whole_day(weekday, solution(weekday)).is_won()
}

test "the bare sun meets no order, and scorches nothing" {
  weekday = Weekday.all[each(0..Weekday.all.size)]
  day = whole_day(weekday, [])
  expect weekday.orders().all(order => order.verdict(day.readings) != :met)
  expect day.smokes().is_empty()
}

test "a day isn't won until sunset, and then it stops" {
  var day = Day(rig_of(:monday, solution(:monday)))
  day.run_until(sunset - tick)
  expect not day.is_won()
  day.advance()
  day.advance()
  expect day.is_won() and day.minute() == sunset
}

test "a day that's run in fits and starts is the same as one that's run at once" {
  var day = Day(rig_of(:monday, scorcher()))
  for (minute, reached) in [(300, 300), (401, 402), (350, 402), (720, 720), (1139, 1140)] {
    day.run_until(minute)
    expect day.minute() == reached
  }

  expect day.readings == whole_day(:monday, scorcher()).readings
}

test "smoke loses a day on which every order was met" {
  day = whole_day(:monday, scorcher())
  expect Weekday.monday.orders().all(order => order.verdict(day.readings) == :met)
  expect not day.smokes().is_empty() and not day.is_won()
}

test "a beam that's safe on damp thatch makes dry thatch smoke" {
  expect not whole_day(:friday, solution(:monday)).smokes().is_empty()
}

test "smoke begins on the line from the sun through the lens that's blamed for it" {
  day = whole_day(:friday, [
    mount(:left_reader, 20, 29, 0, 55), mount(:right_reader, 100, 29, 0, 55),
  ])
  smokes = day.smokes()
  expect smokes.map(smoke => (smoke.building, day.culprit(smoke)?.lens))
    == [(:cobbler, :left_reader), (:beekeeper, :right_reader), (:barn, :left_reader)]
  for smoke in smokes {
    pivot = day.rig.mounts[if smoke.building == :beekeeper { 1 } else { 0 }].pivot()
    slant = sun.angle_at(F64(smoke.minute)).to_radians().tan()
    at_ridge = pivot.x - slant * (pivot.y - smoke.building.ridge)
    expect (F64(smoke.meter) + 0.5).is_near(at_ridge, 2.0)
  }
}

fn blames(day: Day) -> List<Text> {
  day.smokes().map(smoke => {
    blamed = day.culprit(smoke) else panic("no lens is blamed")
    "{smoke.building.name} {sun.clock(smoke.minute)} {blamed.lens.name}"
  })
}

test "the lens that focused the light is blamed, and not a flat pane under it" {
  expect blames(whole_day(:friday, through_a_pane())) == ["beekeeper 09:28 right_reader"]
}

test "with lenses in two rows, one in the upper row can be blamed" {
  day = whole_day(:saturday, [
    mount(:left_reader, 55, 25, -79, 34), mount(:right_reader, 31, 24, 29, 18),
    mount(:monocle, 80, 26, 6, 13), mount(:east_moon, 99, 43, 3, 6),
    mount(:west_moon, 67, 46, -7, 19), mount(:smoked, 39, 44, -11, 31),
  ])
  expect blames(day) == ["inn 13:12 east_moon", "weaver 14:48 west_moon"]
}

test "of two lenses that a beam needs alike, its last is blamed, whichever was mounted first" {
  mounts: List<Mount> = [
    mount(:left_reader, 62, 24, -88, 36), mount(:right_reader, 29, 24, 11, 21),
    mount(:monocle, 86, 23, 23, 16), mount(:east_moon, 94, 46, 27, 12),
    mount(:west_moon, 61, 46, -12, 32), mount(:smoked, 43, 43, -1, 18),
  ]
  day = whole_day(:saturday, if each(true, false) { mounts } else { mounts.reversed() })
  expect blames(day) == ["inn 13:16 east_moon", "weaver 14:06 monocle"]
}

test "of two lenses that a beam needs alike, and that aren't its last, the drawer's first is blamed" {
  mounts: List<Mount> = [
    mount(:monocle, 40, 46, 0, 0), mount(:left_reader, 62, 34, 0, 20),
    mount(:right_reader, 84, 23, 10, 30),
  ]
  rig = rig_of(:friday, if each(true, false) { mounts } else { mounts.reversed() })
  smoke = Smoke { building: :beekeeper, minute: 480, meter: 111 }
  expect crossed(rig, smoke) == [:monocle, :left_reader, :right_reader]
  expect mounts.map(it => glare_without(it.lens, rig, smoke)) == [0, 0, 350]
  expect Day(rig).culprit(smoke)?.lens == :left_reader
}

test "if no lens's light is on the spot, none is blamed" {
  day = Day(rig_of(:saturday, [mount(:smoked, 10, 23, 0, 0), mount(:monocle, 40, 23, 0, 0)]))
  expect day.culprit(Smoke { building: :beekeeper, minute: sun.noon, meter: 110 }) is none
}

// Smoke begins only in a tick that brings the spot as many suns as the smoke point, so it always
// has a lens to blame.
test "in no tick does the bare sun bring a meter of thatch any day's smoke point" {
  for minute in sunrise..sunset by tick {
    brightest = one_tick(Rig(:friday), minute).thatch.max() else panic("the town is empty")
    expect Weekday.all.all(weekday => brightest < weekday.smoke_point * sun.full_sun)
  }
}

test "a lens that scorches a roof by itself is blamed" {
  day = whole_day(:monday, [
    mount(:left_reader, 55, 24, -64, 35), mount(:right_reader, 77, 30, 0, 55),
  ])
  expect Weekday.monday.orders().map(order => order.delivered(day.readings)) == [699, 1542]
  expect blames(day) == ["inn 13:18 right_reader"]
}

// What one tick brings to cold thatch, once the player has put a lens away.
fn glare_without(lens: Lens, take rig: Rig, smoke: Smoke) -> Int {
  rig.take_down(lens)
  one_tick(rig, smoke.minute).thatch[smoke.meter]
}

fn one_tick(rig: Rig, minute: Minute) -> Reading {
  heat.shine(Scene(rig.mounts), sun.rays_in_tick(minute), minute, Reading { minute })
}

// The lenses that the light on the spot came through, read off its paths.
fn crossed(rig: Rig, smoke: Smoke) -> List<Lens> {
  var lenses = List<Lens>()
  for ray in sun.rays_in_tick(smoke.minute) {
    path = Scene(rig.mounts).trace(ray)
    if heat.thatch_under(path.landing) != smoke.meter or path.landing.energy == 0 { continue }
    for leg in path.legs {
      if leg.surface is :face(lens) and not lenses.has(lens) { lenses.push(lens) }
    }
  }

  lenses
}

test "under any rig, of the lenses that light the hottest spot, the blamed one eases it most" (
  mounts: [Mount; 8],
  minute: Minute,
) {
  set_time_limit(2m)
  var rig = Rig(:saturday)
  for wanted in mounts {
    if rig.nearest_room(wanted) is some(mount) { _ = rig.put(mount) }
  }

  reading = one_tick(rig, minute)
  building = Building.all.max_by(it => reading.thatch_heat(it)) else panic("the town is empty")
  smoke = Smoke { building, minute, meter: reading.hottest_meter(building) }
  (blamed, suspects) = (Day(rig).culprit(smoke), crossed(rig, smoke))
  expect suspects.map(lens => glare_without(lens, rig, smoke)).min()
    == blamed.map(it => glare_without(it.lens, rig, smoke))
  if blamed is some(it) { expect suspects.has(it.lens) }
  expect Day(rig_of(:saturday, rig.mounts.reversed())).culprit(smoke) == blamed
}
