// The state of the week, which is saved in the browser, and the steps that can be undone.
import storage
import ./day { Day }
import ./daytime
import ./progress { Progress }
import ./rig { Rig }
import ./salvage
import ./trail { Trail }
import ./week { Weekday }

const key = "progress"

live slot = storage.slot(key, Progress())
live other_tabs = storage.watch(key, on.outside_change: look_for_damage())

// The slot passes over a damaged save, and sets its text aside before saving over it. What can be
// salvaged stands in for the slot's value, until this tab's next change hands it to the slot.
var last_seen = Storage.get(:local, key)
var salvaged = salvage.of_damaged(@last_seen)
pub live progress = @salvaged?.kept else @slot.value

// The days whose rigs were lost, while the page is telling of a damaged save.
pub var notice: List<Weekday>? = @salvaged?.lost

// Each tab has its own day open and its own steps, though they share what's been built and won.
pub var today = @progress.last_opened
var trails = Map<Weekday, Trail>()

pub live rig = @progress.rig_for(@today)
live trail = @trails.get(@today)?.leading_to(@rig) else Trail(@rig)
pub live can_undo = @trail.can_undo()
pub live can_redo = @trail.can_redo()

pub fn dismiss_notice() { @notice = none }

fn look_for_damage() {
  text = Storage.get(:local, key)
  if text == @last_seen { return }
  @salvaged = salvage.of_damaged(text)
  @last_seen = text
  if @salvaged is some(found) { @notice = (@notice else []) + found.lost }
}

fn save<R: Owned>(change: pure fn(edit Progress) -> R) -> R {
  look_for_damage()

  // Otherwise the slot would start from the last week that it could read, which may be stale.
  if @salvaged.take() is some(found) { @slot.set(found.kept) }
  answer = @slot.change(change)
  @last_seen = Storage.get(:local, key)
  answer
}

// Saves any change that isn't to a rig.
fn note(change: pure fn(edit Progress)) { save(it => it.amend(change)) }

pub fn turn_to(weekday: Weekday) {
  end_step()
  @today = weekday
  note(it => it.last_opened = weekday)
}

pub fn record(day: Day) { note(it => it.record(day)) }

pub fn end_step() {
  if edit @trails.get(@today) is some(steps) { steps.end_step() }
}

// A rig may change only if no day has been started, or its sun has set.
spec fn is_idle(day: Day?) -> Bool { day?.is_over() else true }

// The step is given the rig and the week that are saved, which may be newer than this tab shows.
pub fn change_rig<R: Copy + Owned>(step: pure fn(edit Trail, Progress) -> R) -> R {
  proved require is_idle(daytime.day)

  (weekday, shown) = (@today, @trail)
  (stepped, answer) = save(it => {
    saved = it.rig_for(weekday)
    var steps = shown.leading_to(saved)
    outcome = step(edit steps, it)
    if steps.rig != saved { it.keep(steps.rig) }
    (steps, outcome)
  })

  @trails[weekday] = stepped
  answer
}
