const left = Mount { lens: :left_reader, place: 50, height: 30 }
const right = Mount { lens: :right_reader, place: 72, height: 30 }

test "mounting a lens a second time moves it" {
  var rig = Rig(:monday)
  moved = Mount { ..left, place: 51 }
  expect rig.put(left) and rig.put(moved)
  expect rig.mounts == [moved]
}

test "a lens that isn't in the day's drawer is refused" {
  var rig = Rig(:wednesday)
  expect not rig.put(left)
}

test "two readers need 22 meters between their pivots" {
  var rig = Rig(:monday)
  expect rig.put(left) and rig.put(right)
  expect not rig.put(Mount { ..right, place: 71 })
  expect rig.obstacle(Mount { ..right, place: 71 }) == :left_reader
  expect rig.nearest_room(Mount { ..right, place: 70 }) == right
}

test "taking one lens down leaves the other" {
  var rig = Rig(:monday)
  expect rig.put(left) and rig.put(right)
  rig.take_down(:left_reader)
  rig.take_down(:left_reader)
  expect rig.mounts == [right]
}

test "three lenses can leave no room for a fourth" {
  var rig = Rig(:saturday)
  for i, lens in [Lens.left_reader, Lens.smoked, Lens.right_reader] {
    expect rig.put(Mount { lens, place: 26 + 34 * i, height: 34 })
  }

  expect rig.nearest_room(Mount { lens: :monocle, place: 60, height: 30 }) is none
}

test "a lens can always be put where there's said to be room" (mounts: List<Mount>) {
  var rig = Rig(:saturday)
  for wanted in mounts {
    if rig.nearest_room(wanted) is some(mount) { expect rig.put(mount) }
  }
}

test "a second lens is refused just if it could swing into the first" (one: Mount, other: Mount) {
  var rig = Rig(:saturday)
  gap = (one.pivot() - other.pivot()).length() - F64(one.lens.swing()) - F64(other.lens.swing())
  expect rig.put(one)
  expect rig.put(other) == (one.lens == other.lens or gap >= 0.0)
}
