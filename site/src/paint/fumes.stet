// Hot thatch, smoke, and the steam of a customer who has been served.
import ../day { Day, Smoke }
import ../sun { Minute }
import ../town { Building }
import ../vector { Vector }
import ./brush { Brush }
import ./houses
import ./palette { Color }

// `glow` runs from 0, at half the heat that makes smoke, to 1.
data Ember { point: Vector, glow: F64 }

pub type Fumes { embers: List<Ember> = [], smokes: List<Smoke> = [], served: List<Building> = [] }

pub const no_fumes = Fumes {}

// What could be seen at one minute of a day.
pub fn Fumes.at(day: Day, minute: Minute) -> Fumes {
  reading = day.reading_at(minute) else return no_fumes
  var embers = List<Ember>()
  for building in Building.all {
    for meter in building.east..building.west() {
      glow = 2.0 * F64(reading.thatch[meter]) / F64(day.smoking_heat()) - 1.0
      if glow > 0.0 {
        embers.push(Ember { point: on_roof(building, meter), glow: min(glow, 1.0) })
      }
    }
  }

  served = day.rig.weekday.orders()
    .filter(order => order.until <= minute and order.verdict(day.readings) == :met)
    .map(order => order.building)
  Fumes { embers, smokes: day.smokes().filter(smoke => smoke.minute <= minute), served }
}

pub fn on_roof(building: Building, meter: Int) -> Vector {
  houses.roof_outline(building).min_by(point => (point.x - F64(meter) - 0.5).abs())
    else panic("every building has a roof")
}

pub fn Fumes.paint(self, brush: Brush, minute: Minute) {
  for building in @served {
    paint_plume(brush, Vector(building.middle(), building.ridge), minute, 6.0, Color(0xffffff))
  }

  for smoke in @smokes {
    spot = on_roof(smoke.building, smoke.meter)
    brush.within(
      houses.roof_outline(smoke.building),
      () => brush.glow(spot, 3.0, Color(0x140a06), 1.0),
    )
    paint_plume(brush, spot, minute - smoke.minute, 13.0, Color(0x1c1719))
  }

  for ember in @embers {
    brush.glow(ember.point, 2.4, Color(0xff4a12), 0.9 * ember.glow)
  }
}

const puff_minutes = 48

// A puff sets off every three minutes, and swells and thins as it rises.
fn paint_plume(brush: Brush, foot: Vector, minutes_old: Int, height: F64, color: Color) {
  for born in 0..min(minutes_old + 1, puff_minutes) by 3 {
    risen = F64((minutes_old - born) % puff_minutes + 1) / F64(puff_minutes)
    drift = risen * (0.25 * risen + 0.1 * (F64(born) * 1.7).sin())
    center = foot + Vector(drift, risen) * height
    brush.disc(center, height * (0.04 + 0.14 * risen), color.css(alpha: 0.6 * (1.0 - risen)))
  }
}
