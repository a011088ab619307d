const reader = Mount { lens: :left_reader, place: 50, height: 30 }

test "taking hold of any part of a lens doesn't move it" (mount: Mount) {
  (east, west) = handles(mount)
  for point in [east, west, knob_at(mount, mount.curve), mount.pivot() + Vector(0.7, 0.7)] {
    grip = on_handles(mount, point, 1.0) else on_glass(mount, point, 1.0) else panic("missed")
    expect grip.dragged(mount, point) == mount
  }
}

// Tenths of a meter, up to a finger's reach on a phone.
type Miss = Int where -40 <= it <= 40

test "nor does a press that's only near one" (mount: Mount, across: Miss, up: Miss) {
  (east, west) = handles(mount)
  for center in [east, west, knob_at(mount, mount.curve), mount.pivot()] {
    point = center + Vector(F64(across), F64(up)) / 10.0
    grip = on_handles(mount, point, 6.0) else on_glass(mount, point, 6.0) else continue
    expect grip.dragged(mount, point) == mount
  }
}

// The larger the screen, the fewer meters a press may be off by, so these allow none.
test "all the glass that's painted can be taken hold of" (mount: Mount) {
  for edge in mount.glass().outline() {
    expect on_glass(mount, edge + (mount.pivot() - edge) * 0.01, 0.0) is not none
  }
}

test "so can all of each handle and knob" (mount: Mount, degrees: u16) {
  (east, west) = handles(mount)
  to_edge = Vector.leaning(F64(degrees)) * (0.99 * knob_radius)
  expect on_handles(mount, east + to_edge, 0.0)?.part == :east_handle
  expect on_handles(mount, west + to_edge, 0.0)?.part == :west_handle
  expect on_handles(mount, knob_at(mount, mount.curve) + to_edge, 0.0)?.part == :curve_knob
}

test "the open sky holds nothing" {
  expect on_handles(reader, Vector(55.0, 36.0), 2.0) is none
  expect on_glass(reader, Vector(55.0, 36.0), 2.0) is none
}

test "past upright, a reader spins on and a half-moon stops" {
  (grip, beyond) = (Grip { part: :west_handle, offset: Vector {} }, Vector(45.0, 20.0))
  expect grip.dragged(reader, beyond).tilt == -63
  expect grip.dragged(Mount { ..reader, lens: :east_moon }, beyond).tilt == 90
}
