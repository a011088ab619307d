// Where one tick's sunlight goes, and how hot that makes the thatch.
import ./light { Landing, Scene }
import ./optics { Sparks }
import ./sun { Ray, full_sun }
import ./town { Building, building_count, town_width }

// Thatch loses one part in this many of its heat at each tick, so a beam that passes quickly does
// less harm than one that lingers.
const cooling = 6

// The heat that a meter of thatch settles at under one full sun.
pub const one_sun_of_heat = full_sun * cooling

// The town during the tick that begins at `minute`. `energy` is what each building received, and
// `thatch` is the heat of each meter of the town's width, from the east.
pub data Reading {
  minute: Int,
  energy: List<Sparks> = List.filled(building_count, 0),
  thatch: List<Sparks> = List.filled(town_width, 0),
} where energy.size == building_count and thatch.size == town_width

pub fn Reading.energy_of(self, building: Building) -> Sparks { @energy[Int(building)] }

// The hottest meter of a building's roof.
pub fn Reading.hottest_meter(self, building: Building) -> Int {
  claim building.east <= result < building.west()
  claim every meter in building.east..building.west() { @thatch[meter] <= @thatch[result] }

  var hottest = building.east
  for meter in building.east..building.west() {
    if @thatch[meter] > @thatch[hottest] { hottest = meter }
  }

  hottest
}

pub fn Reading.thatch_heat(self, building: Building) -> Sparks { @thatch[@hottest_meter(building)] }

// The meter of thatch that a ray landed on, if it did.
pub fn thatch_under(landing: Landing) -> Int? {
  claim (result is not none) == (landing.surface is :roof(under) and under.roof == :thatch)

  // It's a meter of that same roof, even if rounding has put the point just past its eave.
  claim if result is some(meter) and landing.surface is :roof(under) {
    under.east <= meter < under.west()
  }

  claim if result is some(meter) and landing.surface is :roof(under) {
    if F64(under.east) <= landing.point.x < F64(under.west()) {
      F64(meter) == landing.point.x.floor()
    }
  }

  :roof(building) = landing.surface else return none
  if building.roof != :thatch { return none }
  landing.point.x.floor().to_int_clamped(building.east, building.west() - 1)
}

pub spec fn energy_for(building: Building, landing: Landing) -> Int {
  if landing.surface == :roof(building) or landing.surface == :wall(building) {
    landing.energy
  } else {
    0
  }
}

pub spec fn heat_for(meter: Int, landing: Landing) -> Int {
  if thatch_under(landing) == meter { landing.energy } else { 0 }
}

// Shines the rays on the scene for one tick, which follows the reading `before`.
pub fn shine(scene: Scene, rays: [Ray], minute: Int, before: Reading) -> Reading {
  claim result.minute == minute

  // The whole town never gets more than the sun sent.
  claim result.energy.sum() <= rays.sum(ray => ray.energy)

  // Each building gets all that lands on it, and nothing else.
  claim every building: Building {
    result.energy_of(building) == rays.sum(ray => energy_for(building, scene.trace(ray).landing))
  }

  // Each meter of thatch loses a sixth of its heat, and gains all that lands on it.
  claim every meter in 0..town_width {
    kept = before.thatch[meter] - before.thatch[meter] / 6
    result.thatch[meter] == kept + rays.sum(ray => heat_for(meter, scene.trace(ray).landing))
  }

  var energy: List<Sparks> = List.filled(building_count, 0)
  var thatch: List<Sparks> = before.thatch.map(heat => heat - heat / cooling)
  for ray in rays {
    landing = scene.trace(ray).landing
    if landing.surface.building() is some(building) { energy[Int(building)] += landing.energy }
    if thatch_under(landing) is some(meter) { thatch[meter] += landing.energy }
  }

  Reading { minute, energy, thatch }
}
