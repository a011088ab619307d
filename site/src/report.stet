// The figures and the words of the evening report.
import fields
import ./day { Day }
import ./heat { Reading, one_sun_of_heat }
import ./rig { Rig }
import ./sun { sparks_per_warmth, sunset, tick }
import ./town { Building, building_count }

// A chart has one figure for each span of this many minutes.
pub const span = 10

// A building's day. `hottest` is in tenths of a sun, rounded down so that thatch which didn't smoke
// is never shown at its smoke point. It's none for other roofs.
pub data Account { building: Building, name: Text, warmth: Int, spans: List<Int>, hottest: Int? }
pub Account is fields.Fields

// The warmth that a building received in some readings.
spec fn warmth_in(readings: [Reading], building: Building) -> Int {
  readings.sum(reading => reading.energy[Int(building)]) / sparks_per_warmth
}

pub fn accounts(day: Day) -> List<Account> {
  claim result.size == building_count
  claim every building: Building { result[Int(building)] == account(day, building) }

  Building.all.map(building => account(day, building))
}

fn account(day: Day, building: Building) -> Account {
  claim result.building == building and result.name == building.label
  claim result.warmth == warmth_in(day.readings, building)

  // Each figure of the chart is the warmth of its own five ticks, and no tick is left out.
  claim result.spans.size == day.readings.size.ceil_div(5)
  claim every i, figure in result.spans {
    figure == warmth_in(day.readings[5 * i..min(5 * i + 5, day.readings.size)], building)
  }

  // The peak is that of the hottest tick, and it's at the smoke point just if the roof smoked.
  claim (result.hottest is none) == (building.roof != :thatch)
  claim if result.hottest is some(tenths) {
    every reading in day.readings {
      10 * reading.thatch_heat(building) / one_sun_of_heat <= tenths
    }
  }

  claim if result.hottest is some(tenths) {
    tenths == 0 or any reading in day.readings {
      10 * reading.thatch_heat(building) / one_sun_of_heat == tenths
    }
  }

  claim if result.hottest is some(tenths) {
    (tenths >= 10 * day.rig.weekday.smoke_point) == (day.smoke_from(building) is not none)
  }

  peak = day.readings.map(reading => reading.thatch_heat(building)).max() else 0
  Account {
    building,
    name: building.label,
    warmth: total_warmth(day.readings, building),
    spans: day.readings.chunks(span / tick).map(part => total_warmth(part, building)),
    hottest: if building.roof == :thatch { 10 * peak / one_sun_of_heat } else { none },
  }
}

fn total_warmth(readings: [Reading], building: Building) -> Int {
  claim result == warmth_in(readings, building)

  readings.sum(reading => reading.energy_of(building)) / sparks_per_warmth
}

// What the town gets with no lenses, which is the same on every day of the week.
pub const bare_accounts = accounts(bare_day())

fn bare_day() -> Day {
  var day = Day(Rig(:monday))
  day.run_until(sunset)
  day
}

// All the charts have one scale, so that they can be compared.
pub fn chart_top(accounts: [Account]) -> Int {
  // No figure is cut off at the top.
  claim every account in accounts + bare_accounts {
    every figure in account.spans { figure <= result }
  }

  (accounts + bare_accounts).flat_map(account => account.spans).max()
    else panic("the town is empty")
}

pub fn suns(tenths: Int) -> Text { "{tenths / 10}.{tenths % 10} suns" }

pub fn headline(day: Day) -> Text {
  if day.is_won() { return "Everyone warm, and nothing scorched" }
  roofs = day.smokes().size
  if roofs > 0 { return "Smoke from {roofs.with_noun("roof", "roofs")}!" }
  unmet = day.rig.weekday.orders().count(order => order.verdict(day.readings) != :met)
  "No smoke, but {unmet.with_noun("order", "orders")} unmet"
}
