// Where one lens's light lands, from sunrise to sunset.
import ./day { Day, ticks_in_day }
import ./lens { Lens }
import ./light { Scene, Trace }
import ./optics { Sparks }
import ./rig { Rig }
import ./sun { Minute, sparks_per_warmth, sunrise, tick }
import ./town { Building, building_count }
import ./heat

// A ray is the lens's if it met its glass anywhere, and it counts once, as it lands.
spec fn credit(path: Trace, lens: Lens, building: Building) -> Int {
  is_its = any leg in path.legs { leg.surface == :face(lens) }
  if is_its { heat.energy_for(building, path.landing) } else { 0 }
}

spec fn credit_in_tick(rig: Rig, lens: Lens, building: Building, minute: Int) -> Int {
  sun.rays_in_tick(minute).sum(ray => credit(Scene(rig.mounts).trace(ray), lens, building))
}

// What each building gets of the lens's light, in the tick that begins at this minute.
fn light_in_tick(rig: Rig, lens: Lens, minute: Int) -> List<Sparks> {
  claim result.size == building_count
  claim every building: Building {
    result[Int(building)] == credit_in_tick(rig, lens, building, minute)
  }

  (scene, rays) = (Scene(rig.mounts), sun.rays_in_tick(minute))
  var energy: List<Sparks> = List.filled(building_count, 0)
  for at, ray in rays {
    invariant energy.size == building_count
    invariant every lit: Building {
      energy[Int(lit)] == rays[..at].sum(it => credit(scene.trace(it), lens, lit))
    }

    path = scene.trace(ray)
    building = path.landing.surface.building() else continue
    if path.legs.any(leg => leg.surface == :face(lens)) {
      energy[Int(building)] += path.landing.energy
    }
  }

  energy
}

// The light on one building, tick by tick.
pub data Row { building: Building, energy: List<Sparks> } where energy.size == ticks_in_day

pub type Beam { pub readonly rig: Rig, pub readonly lens: Lens, pub readonly rows: List<Row> }
  claim @rows.size == building_count
  claim every building: Building { @rows[Int(building)].building == building }
  claim every row in @rows {
    every i, light in row.energy {
      light == credit_in_tick(@rig, @lens, row.building, sunrise + i * tick)
    }
  }

pub fn Beam.new(rig: Rig, lens: Lens) -> Beam {
  claim result.rig == rig and result.lens == lens

  ticks = List.filled_by(ticks_in_day, i => light_in_tick(rig, lens, sunrise + i * tick))
  rows = Building.all.map(building => Row { building, energy: ticks.map(it => it[Int(building)]) })
  Beam { rig, lens, rows }
}

// A lens is never credited with more light on a building, in any tick, than that building gets.
pub proof fn credits_no_more_than_lands(beam: Beam, run: Day, building: Building, i: Int) {
  require run.rig == beam.rig, 0 <= i < run.readings.size
  claim beam.rows[Int(building)].energy[i] <= run.readings[i].energy_of(building)
}

// All the rows have one scale, which isn't zero even if no light lands.
pub fn Beam.top(self) -> Int {
  claim result > 0
  claim every row in @rows {
    every light in row.energy { light <= result }
  }

  max(@rows.flat_map(row => row.energy).max() else panic("the town is empty"), 1)
}

// The day's warmth from a row's light, and the start of its strongest tick.
pub data Figures { warmth: Int, strongest: Minute }

pub fn Row.figures(self) -> Figures? {
  claim (result is none) == (@energy.sum() < sparks_per_warmth)
  claim if result is some(found) { found.warmth == @energy.sum() / sparks_per_warmth }

  // No tick is stronger, and no earlier one is as strong.
  claim if result is some(found) {
    best = (found.strongest - sunrise) / tick
    found.strongest == sunrise + best * tick
      and best < ticks_in_day
      and (every light in @energy { light <= @energy[best] })
      and (every i in 0..best { @energy[i] < @energy[best] })
  }

  warmth = @energy.sum() / sparks_per_warmth
  if warmth < 1 { return none }
  var strongest = 0
  for i, light in @energy {
    if light > @energy[strongest] { strongest = i }
  }

  Figures { warmth, strongest: sunrise + strongest * tick }
}
