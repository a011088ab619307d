// The state of the week, which is saved in the browser, and the steps that can be undone.
import storage
import ./day { Day }
import ./daytime
import ./progress { Progress }
import ./rig { Rig }
import ./trail { Trail }
import ./week { Weekday }

live slot = storage.slot("progress", Progress())

// Each tab has its own day open and its own steps, though they share what's been built and won.
pub var today = @slot.value.last_opened
var trails = Map<Weekday, Trail>()

pub live progress = @slot.value
pub live rig = @progress.rig_for(@today)
live trail = @trails.get(@today)?.leading_to(@rig) else Trail(@rig)
pub live can_undo = @trail.can_undo()
pub live can_redo = @trail.can_redo()

// Saves any change that isn't to a rig.
fn note(change: pure fn(edit Progress)) { @slot.change(it => it.amend(change)) }

pub fn turn_to(weekday: Weekday) {
  end_step()
  @today = weekday
  note(it => it.last_opened = weekday)
}

pub fn record(day: Day) { note(it => it.record(day)) }

pub fn end_step() {
  if edit @trails.get(@today) is some(steps) { steps.end_step() }
}

// A rig may change only if no day has been started, or its sun has set.
spec fn is_idle(day: Day?) -> Bool { day?.is_over() else true }

// The step starts from the rig that's saved, which may be newer than the one that this tab shows.
pub fn change_rig(step: pure fn(edit Trail)) {
  proved require is_idle(daytime.day)

  (weekday, shown) = (@today, @trail)
  @trails[weekday] = @slot.change(it => {
    saved = it.rig_for(weekday)
    var steps = shown.leading_to(saved)
    step(edit steps)
    if steps.rig != saved { it.keep(steps.rig) }
    steps
  })
}
