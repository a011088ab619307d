// The state of the week, which is saved in the browser.
import storage
import ./day { Day }
import ./progress { Progress }
import ./rig { Rig }
import ./week { Weekday }

live slot = storage.slot("progress", Progress())

pub live progress = @slot.value

// Each tab has its own day open, though they share what's been built and won.
pub var today = @slot.value.last_opened

pub fn turn_to(weekday: Weekday) {
  @today = weekday
  @slot.change(it => it.last_opened = weekday)
}

pub fn keep(rig: Rig) { @slot.change(it => it.keep(rig)) }
pub fn record(day: Day) { @slot.change(it => it.record(day)) }
