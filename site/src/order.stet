// What a building asks for, and whether it got it.
import ./heat { Reading }
import ./sun { Minute, sparks_per_warmth, tick }
import ./town { Building }

// The hours begin and end on a tick, so no tick is partly inside them. An order that has a `most`
// is spoiled by more warmth than that.
pub data Order {
  key building: Building,
  wish: Text,
  from: Minute,
  until: Minute,
  least: Int,
  most: Int? = none,
} where from < until and from % tick == 0 and until % tick == 0 and least > 0

pub type Verdict = too_cold | met | too_hot

pub fn Order.is_open_at(self, minute: Int) -> Bool { @from <= minute < @until }
pub fn Order.midpoint(self) -> Minute { (@from + @until) / 2 }
pub fn Order.hours(self) -> Text { "{sun.clock(@from)}–{sun.clock(@until)}" }

pub fn Order.wanted(self) -> Text {
  most = @most else return "{@least.with_commas()} or more"
  "{@least.with_commas()} to {most.with_commas()}"
}

// The energy that a reading gave the order's building, if its whole tick was within the hours.
pub spec fn energy_in_hours(order: Order, reading: Reading) -> Int {
  is_within = order.from <= reading.minute and reading.minute + tick <= order.until
  if is_within { reading.energy[Int(order.building)] } else { 0 }
}

// The warmth that counts toward the order.
pub fn Order.delivered(self, readings: [Reading]) -> Int {
  claim result == readings.sum(reading => energy_in_hours(self, reading)) / sparks_per_warmth

  var energy = 0
  for reading in readings {
    if @is_open_at(reading.minute) and @is_open_at(reading.minute + tick - 1) {
      energy += reading.energy_of(@building)
    }
  }

  energy / sparks_per_warmth
}

pub fn Order.verdict(self, readings: [Reading]) -> Verdict {
  spec warmth = readings.sum(reading => energy_in_hours(self, reading)) / sparks_per_warmth
  claim (result == :met) == (@least <= warmth <= (@most else warmth))
  claim (result == :too_cold) == (warmth < @least)

  @verdict_on(@delivered(readings))
}

pub fn Order.verdict_on(self, warmth: Int) -> Verdict {
  claim (result == :met) == (@least <= warmth <= (@most else warmth))
  claim (result == :too_cold) == (warmth < @least)

  if warmth < @least { return :too_cold }
  if @most is some(most) and warmth > most { :too_hot } else { :met }
}

// Nobody who sat in the cold through all their hours is told that their order was met, however hot
// the rest of the day was, or the house next door.
pub proof fn cold_hours_meet_nothing(order: Order, readings: [Reading]) {
  require every reading in readings {
    reading.minute < order.from
      or reading.minute >= order.until
      or reading.energy[Int(order.building)] == 0
  }

  claim order.verdict(readings) == :too_cold
}
