// The figures and the words of the evening report.
import fields
import ./day { Day }
import ./heat { one_sun_of_heat }
import ./rig { Rig }
import ./sun { sparks_per_warmth, sunset, tick }
import ./town { Building }

// A chart has one figure for each span of this many minutes.
pub const span = 10

// A building's day. `hottest` is in tenths of a sun, rounded down so that thatch which didn't smoke
// is never shown at its smoke point. It's none for other roofs.
pub data Account { building: Building, name: Text, warmth: Int, spans: List<Int>, hottest: Int? }
pub Account is fields.Fields

pub fn accounts(day: Day) -> List<Account> { Building.all.map(building => account(day, building)) }

fn account(day: Day, building: Building) -> Account {
  energies = day.readings.map(reading => reading.energy_of(building))
  var spans = List<Int>()
  for part in energies.chunks(span / tick) { spans.push(part.sum() / sparks_per_warmth) }

  peak = day.readings.map(reading => reading.thatch_heat(building)).max() else 0
  Account {
    building,
    name: building.label,
    warmth: energies.sum() / sparks_per_warmth,
    spans,
    hottest: if building.roof == :thatch { 10 * peak / one_sun_of_heat } else { none },
  }
}

// What the town gets with no lenses, which is the same on every day of the week.
pub const bare_accounts = accounts(bare_day())

fn bare_day() -> Day {
  var day = Day(Rig(:monday))
  day.run_until(sunset)
  day
}

// All the charts have one scale, so that they can be compared.
pub fn chart_top(accounts: [Account]) -> Int {
  (accounts + bare_accounts).flat_map(account => account.spans).max()
    else panic("the town is empty")
}

pub fn suns(tenths: Int) -> Text { "{tenths / 10}.{tenths % 10} suns" }

pub fn headline(day: Day) -> Text {
  if day.is_won() { return "Everyone warm, and nothing scorched" }
  roofs = day.smokes().size
  if roofs > 0 { return "Smoke from {roofs.with_noun("roof", "roofs")}!" }
  unmet = day.rig.weekday.orders().count(order => order.verdict(day.readings) != :met)
  "No smoke, but {unmet.with_noun("order", "orders")} unmet"
}
