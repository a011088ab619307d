// The state of the rig that's being built.
import ./lens { Lens, Mount }
import ./rig { Rig }
import ./sun { Minute }

pub var rig = Rig(:monday)
pub var selected: Lens? = none

// Where the sun is held while the player aims.
pub var minute: Minute = 7 * 60

pub live selected_mount = @rig.mounts.first_where(mount => mount.lens == @selected)

pub fn hold_sun(minute: Minute) { @minute = minute }

// Selects a lens, and mounts it first if it's still in the drawer. Returns false if there's no
// room.
pub fn pick(lens: Lens) -> Bool {
  if @rig.mount_of(lens) is none {
    facing_sun = sun.angle_at(F64(@minute)).round().to_int_clamped(-90, 90)
    wanted = Mount { lens, place: 60, height: 30, tilt: facing_sun }
    adjust(@rig.nearest_room(wanted) else return false)
  }

  @selected = lens
  true
}

// A lens that would touch another stays where it is.
pub fn adjust(mount: Mount) { _ = @rig.put(mount) }

pub fn put_away(lens: Lens) { @rig.take_down(lens) }
