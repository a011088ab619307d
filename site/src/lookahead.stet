// The state of the aids to aiming. They take too long for a frame, so a worker makes them.
import worker
import ./beam { Beam }
import ./daytime
import ./diary
import ./forecast { Figure, Forecast }
import ./order { Order }
import ./workshop

// While a day runs, and in its report, the page shows that run instead.
pub live is_shown = not daytime.is_running and not daytime.shows_report

// The selected lens, if it's mounted.
pub live lens = workshop.selected_mount?.lens

// Dragging the selected lens leaves this as it is, so its forecast isn't made again.
live rest_of_rig = @lens.map(chosen => workshop.rig.without(chosen))

// The newest that have been made, which may be for an earlier rig or another lens.
var whole: Forecast? = none
var rest: Forecast? = none
var traced: Beam? = none

// Whether the worker's script couldn't be loaded. The next change tries again.
pub var has_failed = false

// The chart may be of an earlier rig, but never of another day or another lens.
pub live beam: Beam? = if @traced?.lens == @lens and @traced?.rig.weekday == workshop.rig.weekday {
  @traced
} else {
  none
}

pub live is_beam_current = @beam?.rig == workshop.rig

live lacks_beam = @is_shown and @lens is not none and not @is_beam_current
live lacks_whole = @is_shown and @whole?.rig != workshop.rig
live lacks_rest = @is_shown and @lens is not none and @rest?.rig != @rest_of_rig

pub fn figure(order: Order) -> Figure { forecast.figure(@whole, workshop.rig, order) }

pub fn worth(order: Order) -> Int? {
  forecast.worth(@whole, @rest, workshop.rig, try @lens, order)
}

task follow {
  restart on workshop.rig, @lens, @is_shown

  catch_up()
}

// A change doesn't stop the job in hand, so the figures keep coming during a long drag. But what
// that job makes is dropped if Undo has meanwhile made the last figures right again.
action catch_up() {
  skip if running

  // Looking ahead wins nothing, saves nothing and adds no step to Undo.
  claim never uses diary.save
  claim never uses diary.end_step

  @has_failed = false
  while @lacks_whole or @lacks_rest or @lacks_beam {
    if @lacks_whole {
      rig = workshop.rig
      made = await worker.run(() => Forecast(rig)) else return give_up()
      if @lacks_whole { @whole = made }
    }

    if @lacks_rest and @rest_of_rig is some(rig) {
      made = await worker.run(() => Forecast(rig)) else return give_up()
      if @lacks_rest { @rest = made }
    }

    if @lacks_beam and @lens is some(lens) {
      rig = workshop.rig
      made = await worker.run(() => Beam(rig, lens)) else return give_up()
      if @lacks_beam { @traced = made }
    }
  }
}

fn give_up() { @has_failed = true }
