// The state of the week, which is saved in the browser, and the steps that can be undone.
import storage
import extra/undo { History }
import ./day { Day }
import ./daytime
import ./progress { Progress }
import ./rig { Rig }
import ./week { Weekday }

var history = History<Rig>.new()

// The control that made the last change. A run of changes by one control is undone as one step.
var last_control: Text? = none

// Undo mustn't erase what another tab has built.
live slot = storage.slot("progress", Progress(), on.outside_change: forget_history())

// Each tab has its own day open, though they share what's been built and won.
pub var today = @slot.value.last_opened

pub live progress = @slot.value
pub live rig = @progress.rig_for(@today)
pub live can_undo = @history.can_undo()
pub live can_redo = @history.can_redo()

pub fn turn_to(weekday: Weekday) {
  @today = weekday
  @slot.change(it => it.last_opened = weekday)
  forget_history()
}

pub fn record(day: Day) { @slot.change(it => it.record(day)) }

// A rig may change only if no day has been started, or its sun has set.
spec fn is_idle(day: Day?) -> Bool { day?.is_over() else true }

pub fn change_rig(control: Text?, change: fn(edit Rig)) {
  proved require is_idle(daytime.day)

  var changed = copy @rig
  change(edit changed)
  if changed == @rig { return }
  if control is none or control != @last_control { @history.record(@rig) }
  save(changed, control)
}

// Makes the rig as it stands one that Undo will come back to.
pub fn end_step() { @last_control = none }

pub fn undo() {
  proved require is_idle(daytime.day)

  var earlier = copy @rig
  if @history.undo(edit earlier) { save(earlier, none) }
}

pub fn redo() {
  proved require is_idle(daytime.day)

  var later = copy @rig
  if @history.redo(edit later) { save(later, none) }
}

fn save(changed: Rig, control: Text?) {
  proved require is_idle(daytime.day)

  @last_control = control
  @slot.change(it => it.keep(changed))
}

fn forget_history() {
  @history.clear()
  @last_control = none
}
