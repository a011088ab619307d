// One run of the sun over a rig, from sunrise to sunset.
import ./heat { Reading, one_sun_of_heat }
import ./lens { Lens, Mount }
import ./light { Landing, Scene }
import ./order { Order, energy_in_hours }
import ./rig { Rig }
import ./sun { Minute, sparks_per_warmth, sunrise, sunset, tick }
import ./town { Building, town_width }

pub const ticks_in_day = (sunset - sunrise) / tick

// A day has its own copy of the rig, which no other file can write.
pub type Day { pub readonly rig: Rig, pub readonly readings: List<Reading> }
  // No tick is skipped, or counted twice.
  claim @readings.size <= ticks_in_day
  claim every i, reading in @readings { reading.minute == sunrise + i * tick }
  // Each reading is what its sun did through this rig, to the town as the tick before left it.
  claim every i, reading in @readings {
    follows(reading, @rig, if i == 0 { cold_dawn() } else { @readings[i - 1] })
  }
  // Nothing moves, and what has happened stays as it was.
  claim every method {
    identical(@rig, old @rig)
      and (every i, reading in old @readings { @readings.get(i) == reading })
  }

spec fn cold_dawn() -> Reading {
  Reading { minute: sunrise - tick, thatch: List.filled(town_width, 0) }
}

// This also says that each call returns, since a proof knows nothing of one that doesn't.
spec fn follows(reading: Reading, rig: Rig, before: Reading) -> Bool {
  minute = reading.minute
  Scene(rig.mounts) returns _
    and sun.rays_in_tick(minute) returns _
    and heat.shine(Scene(rig.mounts), sun.rays_in_tick(minute), minute, before) returns _
    and reading == heat.shine(Scene(rig.mounts), sun.rays_in_tick(minute), minute, before)
}

pub fn Day.new(take rig: Rig) -> Day {
  claim result.rig == rig and result.readings.is_empty()

  Day { rig, readings: [] }
}

pub fn Day.minute(self) -> Minute { sunrise + @readings.size * tick }
pub fn Day.is_over(self) -> Bool { @readings.size == ticks_in_day }

// Lets one tick pass, unless the sun has set.
pub fn Day.advance(edit self) {
  claim @readings.size == min(old @readings.size + 1, ticks_in_day)

  // Wherever the lenses are, the town gets no more than the sun sent.
  claim if @readings.get(old @readings.size) is some(added) {
    added.energy.sum() <= sun.rays_in_tick(added.minute).sum(ray => ray.energy)
  }

  if @is_over() { return }
  before = @readings.last() else Reading { minute: sunrise - tick }
  @readings.push(heat.shine(Scene(@rig.mounts), sun.rays_in_tick(@minute()), @minute(), before))
}

pub fn Day.run_until(edit self, minute: Minute) {
  // It stops at the first tick that begins at this minute or later.
  claim if old @minute() >= minute {
    @minute() == old @minute()
  } else {
    minute <= @minute() < minute + tick
  }

  while @minute() < minute { @advance() }
}

// The reading for the tick that this minute is in, or the latest one if that's still to come.
pub fn Day.reading_at(self, minute: Minute) -> read Reading? {
  claim if minute < @minute() {
    result is some(reading) and reading.minute <= minute < reading.minute + tick
  } else {
    result == @readings.last()
  }

  @readings.get(min((minute - sunrise) / tick, @readings.size - 1))
}

pub fn Day.smoking_heat(self) -> Int {
  // Thatch settles here under that day's number of suns, since the sixth that it loses in a tick is
  // just what they bring.
  claim result == 6 * @rig.weekday.smoke_point * sun.full_sun

  @rig.weekday.smoke_point * one_sun_of_heat
}

// The first tick in which a building's thatch was hot enough to smoke.
fn Day.first_smoky_tick(self, building: Building) -> Int? {
  claim if result is some(first) {
    0 <= first < @readings.size
      and (any meter in building.east..building.west() {
        @readings[first].thatch[meter] >= @smoking_heat()
      })
  }

  claim every i in 0..(result else @readings.size) {
    every meter in building.east..building.west() { @readings[i].thatch[meter] < @smoking_heat() }
  }

  @readings.find_where(reading => reading.thatch_heat(building) >= @smoking_heat())
}

// When a roof began to smoke, and at which meter of the town.
pub data Smoke { key building: Building, minute: Minute, meter: Int }

pub fn Day.smoke_from(self, building: Building) -> Smoke? {
  claim (result is none) == (@first_smoky_tick(building) is none)
  claim if result is some(smoke) and @first_smoky_tick(building) is some(first) {
    smoke.building == building and smoke.minute == sunrise + first * tick
  }

  // It comes from that roof's hottest meter, which had reached the smoke point.
  claim if result is some(smoke) and @first_smoky_tick(building) is some(first) {
    thatch = @readings[first].thatch
    building.east <= smoke.meter < building.west()
      and thatch[smoke.meter] >= @smoking_heat()
      and (every meter in building.east..building.west() { thatch[meter] <= thatch[smoke.meter] })
  }

  reading = @readings[try @first_smoky_tick(building)]
  Smoke { building, minute: reading.minute, meter: reading.hottest_meter(building) }
}

// Every roof that has smoked so far, the earliest first.
pub fn Day.smokes(self) -> List<Smoke> {
  claim every smoke in result { @smoke_from(smoke.building) == smoke }
  claim every building: Building {
    if @smoke_from(building) is some(smoke) { result.has(smoke) }
  }

  claim result.size == Building.all.count(building => @smoke_from(building) is not none)
  claim every i in 1..result.size { result[i - 1].minute <= result[i].minute }

  Building.all.filter_map(building => @smoke_from(building)).sorted_by(smoke => smoke.minute)
}

// The light that came to a meter of thatch straight from this lens.
fn light_from(lens: Lens, meter: Int, landings: [Landing]) -> Int {
  claim result == landings.sum(it => if it.lens == lens { heat.heat_for(meter, it) } else { 0 })

  landings.filter(it => it.lens == lens and heat.thatch_under(it) == meter).sum(it => it.energy)
}

// The light that would land on the smoking spot in that tick, if just this lens were put away.
spec fn left_without(lens: Lens, rig: Rig, smoke: Smoke) -> Int {
  scene = Scene(rig.mounts.filter(mount => mount.lens != lens))
  sun.rays_in_tick(smoke.minute).sum(ray => heat.heat_for(smoke.meter, scene.trace(ray).landing))
}

fn light_without(lens: Lens, rig: Rig, smoke: Smoke) -> Int {
  claim result == left_without(lens, rig, smoke)

  scene = Scene(rig.mounts.filter(mount => mount.lens != lens))
  cold = Reading { minute: smoke.minute - tick }
  heat.shine(scene, sun.rays_in_tick(smoke.minute), smoke.minute, cold).thatch[smoke.meter]
}

// Whether any of the light that landed on the smoking spot in that tick had met this lens's glass.
spec fn reached_spot(lens: Lens, rig: Rig, smoke: Smoke) -> Bool {
  any ray in sun.rays_in_tick(smoke.minute) {
    path = Scene(rig.mounts).trace(ray)
    heat.heat_for(smoke.meter, path.landing) > 0
      and any leg in path.legs { leg.surface == :face(lens) }
  }
}

fn is_in_light(lens: Lens, rig: Rig, smoke: Smoke) -> Bool {
  claim result == reached_spot(lens, rig, smoke)

  scene = Scene(rig.mounts)
  sun.rays_in_tick(smoke.minute).any(ray => {
    path = scene.trace(ray)
    heat.thatch_under(path.landing) == smoke.meter
      and path.landing.energy > 0
      and path.legs.any(leg => leg.surface == :face(lens))
  })
}

// Of the lenses whose light was on the spot when it began to smoke, the one without which it would
// have had the least.
pub fn Day.culprit(self, smoke: Smoke) -> Mount? {
  spec landed = sun.rays_in_tick(smoke.minute).map(ray => Scene(@rig.mounts).trace(ray).landing)
  claim if result is some(blamed) {
    @rig.mounts.has(blamed)
  } else {
    every mount in @rig.mounts { not reached_spot(mount.lens, @rig, smoke) }
  }

  // The report says that the smoke began in this lens's light.
  claim if result is some(blamed) { reached_spot(blamed.lens, @rig, smoke) }

  // Putting away any other such lens would leave at least as much light on the spot.
  claim if result is some(blamed) {
    every other in @rig.mounts {
      if reached_spot(other.lens, @rig, smoke) {
        left_without(other.lens, @rig, smoke) >= left_without(blamed.lens, @rig, smoke)
      }
    }
  }

  // A tie goes to the lens at which the most of that light last turned, and then by the drawer.
  claim if result is some(blamed) {
    every other in @rig.mounts {
      if reached_spot(other.lens, @rig, smoke)
          and left_without(other.lens, @rig, smoke) == left_without(blamed.lens, @rig, smoke) {
        lead =
          light_from(blamed.lens, smoke.meter, landed) - light_from(other.lens, smoke.meter, landed)
        lead > 0 or (lead == 0 and @place_in_drawer(blamed.lens) <= @place_in_drawer(other.lens))
      }
    }
  }

  scene = Scene(@rig.mounts)
  landings = sun.rays_in_tick(smoke.minute).map(ray => scene.trace(ray).landing)
  suspects = @rig.mounts.filter(mount => is_in_light(mount.lens, @rig, smoke))
  chosen = suspects.min_by(
    mount => (
      light_without(mount.lens, @rig, smoke),
      -light_from(mount.lens, smoke.meter, landings),
      @place_in_drawer(mount.lens),
    )
  )

  // The choice is the best of the suspects, and they're all the lenses whose light reached the
  // spot.
  prove every mount in @rig.mounts {
    if reached_spot(mount.lens, @rig, smoke) { suspects.has(mount) }
  }

  prove if chosen is some(blamed) {
    every other in suspects {
      left_without(other.lens, @rig, smoke) >= left_without(blamed.lens, @rig, smoke)
    }
  }

  prove if chosen is some(blamed) {
    every other in suspects {
      if left_without(other.lens, @rig, smoke) == left_without(blamed.lens, @rig, smoke) {
        lead =
          light_from(blamed.lens, smoke.meter, landed) - light_from(other.lens, smoke.meter, landed)
        lead > 0 or (lead == 0 and @place_in_drawer(blamed.lens) <= @place_in_drawer(other.lens))
      }
    }
  }

  chosen
}

fn Day.place_in_drawer(self, lens: Lens) -> Int {
  claim @rig.weekday.drawer().get(result) == lens

  @rig.weekday.drawer().find(lens) else panic("a rig's lenses are from its day's drawer")
}

pub fn Day.is_won(self) -> Bool {
  spec is_served = every order in @rig.weekday.orders() { order.verdict(@readings) == :met }
  spec is_unscorched = every building: Building {
    every reading in @readings {
      every meter in building.east..building.west() { reading.thatch[meter] < @smoking_heat() }
    }
  }

  claim result == (@is_over() and is_served and is_unscorched)

  @is_over()
    and @rig.weekday.orders().all(order => order.verdict(@readings) == :met)
    and Building.all.all(building => @first_smoky_tick(building) is none)
}

// What the sun sends in the tick that begins at this minute, if that's within the order's hours.
spec fn sent_in_hours(order: Order, minute: Int) -> Int {
  if minute < order.from or minute + tick > order.until { return 0 }
  sun.rays_in_tick(minute).sum(ray => ray.energy)
}

// The part of that which ends on the order's building, under this rig.
pub spec fn landed_in_hours(order: Order, rig: Rig, minute: Int) -> Int {
  if minute < order.from or minute + tick > order.until { return 0 }
  scene = Scene(rig.mounts)
  sun.rays_in_tick(minute).sum(ray => heat.energy_for(order.building, scene.trace(ray).landing))
}

// This joins the claims above, from the sun's rays to an order's tally.
pub proof fn orders_count_only_sunlight(day: Day, order: Order) {
  spec tally = order.delivered(day.readings)
  claim tally
    == day.readings.sum(it => landed_in_hours(order, day.rig, it.minute)) / sparks_per_warmth

  // No rig, however clever, is credited with more than the sun sent during the order's hours.
  claim tally * sparks_per_warmth <= day.readings.sum(it => sent_in_hours(order, it.minute))

  sum_same(
    day.readings,
    it => energy_in_hours(order, it),
    it => landed_in_hours(order, day.rig, it.minute),
  )
  sum_le(day.readings, it => energy_in_hours(order, it), it => sent_in_hours(order, it.minute))
}
