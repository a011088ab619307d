// The state of the aids to aiming. They take too long for a frame, so a worker makes them.
import worker
import ./daytime
import ./forecast { Figure, Forecast }
import ./order { Order }
import ./workshop

// While a day runs, and in its report, the page shows that run instead.
pub live is_shown = not daytime.is_running and not daytime.shows_report

var newest: Forecast? = none

// Whether the worker's script couldn't be loaded. The next change tries again.
pub var has_failed = false

live lacks_forecast = @newest?.rig != workshop.rig
live is_behind = @is_shown and @lacks_forecast

pub fn figure(order: Order) -> Figure { forecast.figure(@newest, workshop.rig, order) }

task follow {
  restart on workshop.rig, @is_shown

  catch_up()
}

// A change doesn't stop the job in hand, so the figures keep coming during a long drag.
action catch_up() {
  skip if running

  @has_failed = false
  while @is_behind {
    rig = workshop.rig
    made = await worker.run(() => Forecast(rig)) else return give_up()

    // Undo may have brought back the rig that the last forecast was for.
    if @lacks_forecast { @newest = made }
  }
}

fn give_up() { @has_failed = true }
