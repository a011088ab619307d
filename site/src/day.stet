// One run of the sun over a rig, from sunrise to sunset.
import ./heat { Reading, one_sun_of_heat }
import ./lens { Mount }
import ./light { Scene }
import ./rig { Rig }
import ./sun { Minute, sunrise, sunset, tick }
import ./town { Building }

pub const ticks_in_day = (sunset - sunrise) / tick

// A day has its own copy of the rig, which no other file can write.
pub type Day { pub readonly rig: Rig, pub readonly readings: List<Reading> }
  // No tick is skipped, or counted twice.
  claim @readings.size <= ticks_in_day
  claim every i, reading in @readings { reading.minute == sunrise + i * tick }

pub fn Day.new(take rig: Rig) -> Day { Day { rig, readings: [] } }

pub fn Day.minute(self) -> Minute { sunrise + @readings.size * tick }
pub fn Day.is_over(self) -> Bool { @readings.size == ticks_in_day }

// Lets one tick pass, unless the sun has set.
pub fn Day.advance(edit self) {
  // Nothing moves, and what has happened stays as it was.
  claim identical(@rig, old @rig)
  claim every i, reading in old @readings { @readings.get(i) == reading }
  claim @readings.size == min(old @readings.size + 1, ticks_in_day)

  // Wherever the lenses are, the town gets no more than the sun sent.
  claim if @readings.get(old @readings.size) is some(added) {
    added.energy.sum() <= sun.rays_in_tick(added.minute).sum(ray => ray.energy)
  }

  if @is_over() { return }
  before = @readings.last() else Reading { minute: sunrise - tick }
  @readings.push(heat.shine(Scene(@rig.mounts), sun.rays_in_tick(@minute()), @minute(), before))
}

pub fn Day.run_until(edit self, minute: Minute) {
  claim identical(@rig, old @rig)

  while @minute() < minute { @advance() }
}

// The reading for the tick that this minute is in, or the latest one if that's still to come.
pub fn Day.reading_at(self, minute: Minute) -> read Reading? {
  @readings.get(min((minute - sunrise) / tick, @readings.size - 1))
}

pub fn Day.smoking_heat(self) -> Int { @rig.weekday.smoke_point * one_sun_of_heat }

// The first tick in which a building's thatch was hot enough to smoke.
fn Day.first_smoky_tick(self, building: Building) -> Int? {
  claim if result is some(first) {
    0 <= first < @readings.size
      and (any meter in building.east..building.west() {
        @readings[first].thatch[meter] >= @smoking_heat()
      })
  }

  claim every i in 0..(result else @readings.size) {
    every meter in building.east..building.west() { @readings[i].thatch[meter] < @smoking_heat() }
  }

  @readings.find_where(reading => reading.thatch_heat(building) >= @smoking_heat())
}

// When a roof began to smoke, and at which meter of the town.
pub data Smoke { key building: Building, minute: Minute, meter: Int }

pub fn Day.smoke_from(self, building: Building) -> Smoke? {
  claim (result is none) == (@first_smoky_tick(building) is none)
  claim if result is some(smoke) and @first_smoky_tick(building) is some(first) {
    smoke.building == building and smoke.minute == sunrise + first * tick
  }

  reading = @readings[try @first_smoky_tick(building)]
  Smoke { building, minute: reading.minute, meter: reading.hottest_meter(building) }
}

// Every roof that has smoked so far, the earliest first.
pub fn Day.smokes(self) -> List<Smoke> {
  Building.all.filter_map(building => @smoke_from(building)).sorted_by(smoke => smoke.minute)
}

// The lens that was sending the most light to the spot when it began to smoke.
pub fn Day.culprit(self, smoke: Smoke) -> Mount? {
  scene = Scene(@rig.mounts)
  landings = sun.rays_in_tick(smoke.minute)
    .map(ray => scene.trace(ray).landing)
    .filter(landing => heat.thatch_under(landing) == smoke.meter)
  @rig.mounts.max_by(mount => landings.filter(it => it.lens == mount.lens).sum(it => it.energy))
}

pub fn Day.is_won(self) -> Bool {
  spec is_served = every order in @rig.weekday.orders() { order.verdict(@readings) == :met }
  spec is_unscorched = every building: Building {
    every reading in @readings {
      every meter in building.east..building.west() { reading.thatch[meter] < @smoking_heat() }
    }
  }

  claim result == (@is_over() and is_served and is_unscorched)

  @is_over()
    and @rig.weekday.orders().all(order => order.verdict(@readings) == :met)
    and Building.all.all(building => @first_smoky_tick(building) is none)
}
