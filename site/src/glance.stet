// What can be told from one moment's light, without running the day.
import ./heat { Reading }
import ./lens { Mount }
import ./light { Scene }
import ./sun { Minute, full_sun }
import ./town { Building }
import ./week { Weekday }

// `glare` is the light on the brightest meter of a thatch, in tenths of a sun.
pub type Glance = nothing | glare(tenths: Int, is_risky: Bool)

// The bare sun stays under this, even on a slope that faces it.
const least_glare = 20

// One for each building, from east to west.
pub fn at(weekday: Weekday, mounts: [Mount], minute: Minute) -> List<Glance> {
  reading = heat.shine(Scene(mounts), sun.rays_in_tick(minute), minute, Reading { minute })
  Building.all.map(building => of_building(weekday, reading, building))
}

fn of_building(weekday: Weekday, reading: Reading, building: Building) -> Glance {
  tenths = 10 * reading.thatch_heat(building) / full_sun
  if tenths < least_glare { :nothing } else { :glare(tenths, tenths >= 10 * weekday.smoke_point) }
}
