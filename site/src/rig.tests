import random
import ./rigs { mount, rig_of, solution }

const left = Mount { lens: :left_reader, place: 50, height: 30 }
const right = Mount { lens: :right_reader, place: 72, height: 30 }

test "mounting a lens a second time moves it" {
  var rig = Rig(:monday)
  moved = Mount { ..left, place: 51 }
  expect rig.put(left) and rig.put(moved)
  expect rig.mounts == [moved]
}

test "a lens that isn't in the day's drawer is refused" {
  var rig = Rig(:wednesday)
  expect not rig.put(left)
}

test "two readers need 22 meters between their pivots" {
  var rig = Rig(:monday)
  expect rig.put(left) and rig.put(right)
  expect not rig.put(Mount { ..right, place: 71 })
  expect rig.obstacle(Mount { ..right, place: 71 }) == :left_reader
  expect rig.nearest_room(Mount { ..right, place: 70 }) == right
}

test "taking one lens down leaves the other" {
  var rig = Rig(:monday)
  expect rig.put(left) and rig.put(right)
  rig.take_down(:left_reader)
  rig.take_down(:left_reader)
  expect rig.mounts == [right]
}

test "three lenses can leave no room for a fourth" {
  var rig = Rig(:saturday)
  for i, lens in [Lens.left_reader, Lens.smoked, Lens.right_reader] {
    expect rig.put(Mount { lens, place: 26 + 34 * i, height: 34 })
  }

  expect rig.nearest_room(Mount { lens: :monocle, place: 60, height: 30 }) is none
}

test "a lens can always be put where there's said to be room" (mounts: List<Mount>) {
  var rig = Rig(:saturday)
  for wanted in mounts {
    if rig.nearest_room(wanted) is some(mount) { expect rig.put(mount) }
  }
}

test "a second lens is refused just if it could swing into the first" (one: Mount, other: Mount) {
  var rig = Rig(:saturday)
  gap = (one.pivot() - other.pivot()).length() - F64(one.lens.swing()) - F64(other.lens.swing())
  expect rig.put(one)
  expect rig.put(other) == (one.lens == other.lens or gap >= 0.0)
}

fn borrowed(weekday: Weekday, own: [Mount], lent: [Mount]) -> List<Mount> {
  var rig = rig_of(weekday, own)
  rig.borrow(rig_of(:saturday, lent))
  rig.mounts
}

test "borrowing moves the lenses that are up, adds the rest, and leaves my others" {
  smoked = mount(:smoked, 58, 44, 15, -57)
  expect borrowed(:tuesday, [Mount { ..left, place: 30 }, smoked], solution(:monday))
    == [solution(:monday)[0], smoked, solution(:monday)[1]]
}

test "only the lenses of the day's drawer are borrowed" {
  expect borrowed(:wednesday, [], solution(:saturday)) == [mount(:monocle, 84, 25, 10, 26)]
  expect borrowed(:thursday, [], [left, right]).is_empty()
}

test "borrowing can swap two lenses" {
  swapped = [Mount { ..left, place: 72 }, Mount { ..right, place: 50 }]
  expect borrowed(:monday, swapped, [left, right]) == [left, right]
}

test "borrowing the same lenses in another order changes nothing" {
  expect borrowed(:monday, [left, right], [right, left]) == [left, right]
}

test "a lens that would touch one of mine stays behind, and the other still comes" {
  (near, clear) = (mount(:smoked, 32, 30, 0, 0), mount(:smoked, 31, 30, 0, 0))
  expect borrowed(:tuesday, [near], [left, right]) == [near, right]
  expect borrowed(:tuesday, [clear], [left, right]) == [clear, left, right]
}

test "a lens that can't move keeps another from taking its place" {
  own = [mount(:smoked, 40, 30, 0, 0), Mount { ..left, place: 72 }]
  expect borrowed(:tuesday, own, each([left, right], [right, left])) == own
}

// A slow model, which tries every choice of the lent lenses, and brings the largest that fits.
fn fullest_mix(own: Rig, lent: [Mount]) -> List<Mount> {
  var choices: List<List<Mount>> = [[]]
  for wanted in lent { choices = choices + choices.map(choice => choice + [wanted]) }

  for choice in choices.sorted_by(it => -it.size) {
    mix = own.mounts.filter(mine => choice.all(it => it.lens != mine.lens)) + choice
    var rig = Rig(own.weekday)
    if mix.all(it => rig.put(it)) { return mix }
  }

  panic("bringing nothing always fits")
}

fn scattered(edit rng: random.Rng) -> Rig {
  var rig = Rig(Weekday.all[rng.below(6)])
  for _ in 0..rng.below(20) {
    lens = Lens.all[rng.below(6)]
    _ = rig.put(mount(lens, 10 + rng.below(101), 23 + rng.below(24), rng.below(3), rng.below(3)))
  }

  rig
}

test "borrowing brings as many lenses as a search of every choice does" {
  var rng = random.new(17)
  for _ in 0..3000 {
    (own, lender) = (scattered(edit rng), scattered(edit rng))
    var rig = copy own
    rig.borrow(lender)
    expect rig.mounts.sorted_by(it => Int(it.lens))
      == fullest_mix(own, lender.mounts).sorted_by(it => Int(it.lens))
  }
}
