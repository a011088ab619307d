// The state of the rig that's being built.
import ./daytime
import ./diary
import ./grip { Grip }
import ./lens { Lens, Mount }
import ./loan { Loan }
import ./progress { Progress }
import ./rig { Rig }
import ./sun { Minute }
import ./trail { Trail }
import ./vector { Vector }
import ./week { Weekday }

// A lens in hand, and where it would be if it were let go now.
data Drag { pointer: Int, grip: Grip, mount: Mount }

var drag: Drag? = none
pub var selected: Lens? = :left_reader

// Where the sun is held while the player aims.
pub var minute: Minute = diary.today.orders()[0].midpoint()

// A drag shows at once, but changes what's built only when it ends.
pub live rig = with_drag(diary.rig, @drag)
pub live is_dragging = @drag is not none
pub live selected_mount = @rig.mounts.first_where(mount => mount.lens == @selected)

// No lens is in hand while a day runs, and no day's results are shown under another day's orders.
tested claim if daytime.is_running { @drag is none }
tested claim if daytime.day is some(day) { day.rig.weekday == diary.today }

fn with_drag(take rig: Rig, drag: Drag?) -> Rig {
  if drag is some(held) { _ = rig.put(held.mount) }
  rig
}

// Every change to the rig comes through here, so that none is made while a day is running.
fn build_from_week<R: Copy + Owned>(step: pure fn(edit Trail, Progress) -> R) -> R? {
  @drag = none
  if daytime.is_running { none } else { diary.change_rig(step) }
}

fn build(step: pure fn(edit Trail)) { _ = build_from_week((edit steps, _) => step(edit steps)) }

pub fn undo() { build(it => it.undo()) }
pub fn redo() { build(it => it.redo()) }

pub fn open(weekday: Weekday) {
  if weekday == diary.today { return }
  @drag = none
  @minute = weekday.orders()[0].midpoint()
  daytime.forget()
  diary.turn_to(weekday)
}

pub fn run_day() {
  @drag = none
  diary.end_step()
  daytime.start(diary.rig)
}

pub fn select(lens: Lens) { @selected = lens }
pub fn hold_sun(minute: Minute) { @minute = minute }

// Selects a lens, and mounts it first if it's still in the drawer. Returns false if there's no
// room.
pub fn pick(lens: Lens) -> Bool {
  if @rig.mount_of(lens) is none {
    facing_sun = sun.angle_at(F64(@minute)).round().to_int_clamped(-90, 90)
    wanted = Mount { lens, place: 60, height: 30, tilt: facing_sun }
    adjust(@rig.nearest_room(wanted) else return false)
  }

  @selected = lens
  true
}

// A lens that would touch another stays where it is.
pub fn adjust(mount: Mount, control: Str? = none) {
  of_lens = control.map(name => "{mount.lens.name} {name}")
  build(steps => steps.change(of_lens, it => _ = it.put(mount)))
}

pub fn put_away(lens: Lens) { build(steps => steps.change(none, it => it.take_down(lens))) }

// Returns none if a day is running.
pub fn borrow(from: Weekday) -> Loan? {
  // It can't win a day, or turn to another.
  claim never uses Progress.record
  claim never uses diary.turn_to

  build_from_week((steps, week) => steps.borrow(week.rig_for(from)))
}

// What a press at this point would take hold of.
pub fn within_reach(point: Vector, reach: F64) -> (Mount, Grip)? {
  if daytime.is_running { return none }
  if @selected_mount is some(mount) and grip.on_handles(mount, point, reach) is some(handle) {
    return (mount, handle)
  }

  @rig.mounts
    .filter_map(mount => grip.on_glass(mount, point, reach).map(held => (mount, held)))
    .min_by(((mount, _)) => (mount.pivot() - point).length())
}

pub fn grab(pointer: Int, point: Vector, reach: F64) {
  if @drag is some(held) and held.pointer != pointer { return }
  (mount, part) = within_reach(point, reach) else return
  @selected = mount.lens
  @drag = Drag { pointer, grip: part, mount }
}

// A lens that's dragged into another slides round it.
pub fn drag_to(pointer: Int, point: Vector) {
  held = @drag else return
  if held.pointer != pointer { return }
  mount = diary.rig.nearest_room(held.grip.dragged(held.mount, point)) else return
  @drag = Drag { ..held, mount }
}

pub fn let_go(pointer: Int) {
  if @drag is some(held) and held.pointer == pointer { adjust(held.mount) }
}

pub fn cancel_drag() { @drag = none }
