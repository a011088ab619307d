// What a run of a rig would give each order, worked out from the order's hours alone.
import ./day { Day, landed_in_hours, ticks_in_day }
import ./heat { Reading }
import ./lens { Lens }
import ./light { Scene }
import ./order { Order }
import ./rig { Rig }
import ./sun { sparks_per_warmth, sunrise, tick }

// The sunlight that ends on the order's building in its hours, in whole warmth.
spec fn due_to(order: Order, rig: Rig) -> Int {
  range_list(0, ticks_in_day).sum(i => landed_in_hours(order, rig, sunrise + i * tick))
    / sparks_per_warmth
}

// What's forecast is exactly what a run gives.
pub proof fn a_run_gives_what_is_due(run: Day, order: Order) {
  require run.is_over()
  claim order.delivered(run.readings) == due_to(order, run.rig)

  day.orders_count_only_sunlight(run, order)
}

fn tally(order: Order, rig: Rig) -> Int {
  claim result == due_to(order, rig)

  scene = Scene(rig.mounts)
  var energy = 0
  for i in 0..ticks_in_day {
    minute = sunrise + i * tick
    if order.is_open_at(minute) {
      reading = heat.shine(scene, sun.rays_in_tick(minute), minute, Reading { minute })
      energy += reading.energy_of(order.building)
    }
  }

  energy / sparks_per_warmth
}

// A forecast keeps the rig that it was made for, so that it can't pass for another's.
pub type Forecast { pub readonly rig: Rig, tallies: List<Int> }
  claim @tallies.size == @rig.weekday.orders().size
  claim every i, order in @rig.weekday.orders() { @tallies[i] == due_to(order, @rig) }

pub fn Forecast.new(rig: Rig) -> Forecast {
  claim result.rig == rig

  Forecast { rig, tallies: rig.weekday.orders().map(order => tally(order, rig)) }
}

// What a card can show while the newest forecast may be for an earlier rig.
pub type Figure = unknown | out_of_date(Int) | current(Int)

pub fn figure(newest: Forecast?, rig: Rig, order: Order) -> Figure {
  claim if result is :current(warmth) { warmth == due_to(order, rig) }
  claim (result is :current(_)) == (newest?.rig == rig and rig.weekday.orders().has(order))

  // Two days can have the same order, but neither shows the other's figure.
  claim if newest?.rig.weekday != rig.weekday { result == :unknown }

  made = newest else return :unknown
  if made.rig.weekday != rig.weekday { return :unknown }
  index = rig.weekday.orders().find(order) else return :unknown
  if made.rig == rig { :current(made.tallies[index]) } else { :out_of_date(made.tallies[index]) }
}

// What a lens is worth to an order, once there are forecasts for the rig both with and without it.
pub fn worth(whole: Forecast?, rest: Forecast?, rig: Rig, lens: Lens, order: Order) -> Int? {
  claim if result is some(gain) {
    gain == due_to(order, rig) - due_to(order, rig.without(lens))
  }

  claim (result is not none)
    == (whole?.rig == rig and rest?.rig == rig.without(lens) and rig.weekday.orders().has(order))

  :current(with_lens) = figure(whole, rig, order) else return none
  :current(without_lens) = figure(rest, rig.without(lens), order) else return none
  with_lens - without_lens
}
