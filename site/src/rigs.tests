// Rigs that several files' tests share.
import ./day { Day }
import ./lens { Lens, Mount }
import ./rig { Rig }
import ./sun { sunset }
import ./week { Weekday }

pub fn mount(lens: Lens, place: Int, height: Int, tilt: Int, curve: Int) -> Mount {
  Mount { lens, place, height, tilt, curve }
}

pub fn rig_of(weekday: Weekday, mounts: [Mount]) -> Rig {
  var rig = Rig(weekday)
  for wanted in mounts {
    if not rig.put(wanted) { panic("the test's lenses don't fit") }
  }

  rig
}

pub fn whole_day(weekday: Weekday, mounts: [Mount]) -> Day {
  var day = Day(rig_of(weekday, mounts))
  day.run_until(sunset)
  day
}

// One way to win each puzzle.
pub fn solution(weekday: Weekday) -> List<Mount> {
  match weekday {
    :monday => [mount(:left_reader, 55, 24, -64, 35), mount(:right_reader, 77, 24, 0, 35)]
    :tuesday => [
      mount(:left_reader, 55, 23, -65, 37), mount(:right_reader, 77, 23, 27, 34),
      mount(:smoked, 58, 42, 15, -57),
    ]
    :wednesday => [mount(:monocle, 59, 24, 90, 20)]
    :thursday => [
      mount(:monocle, 77, 29, 0, 40), mount(:east_moon, 96, 45, 3, 27),
      mount(:west_moon, 58, 45, -2, 28),
    ]
    :friday => [
      mount(:left_reader, 55, 23, -42, 27), mount(:right_reader, 77, 25, 16, 21),
      mount(:monocle, 10, 23, 63, 61),
    ]
    :saturday => [
      mount(:left_reader, 57, 23, -74, 42), mount(:right_reader, 34, 23, 18, 32),
      mount(:monocle, 84, 25, 10, 26), mount(:east_moon, 94, 46, 18, 20),
      mount(:west_moon, 65, 43, -9, 20), mount(:smoked, 41, 46, -8, 30),
    ]
  }
}

// This meets both of Monday's orders, but its beams are too sharp for the thatch.
pub fn scorcher() -> List<Mount> {
  [mount(:left_reader, 45, 29, -64, 45), mount(:right_reader, 77, 29, 0, 45)]
}

// On Friday, the right reader scorches the beekeeper's through the monocle, which is a flat pane.
pub fn through_a_pane() -> List<Mount> {
  [
    mount(:left_reader, 47, 36, 45, -40), mount(:right_reader, 87, 43, -45, 40),
    mount(:monocle, 101, 23, 0, 0),
  ]
}

// On Friday, the readers scorch the beekeeper's together, far from the monocle.
pub fn with_a_bystander() -> List<Mount> {
  [
    mount(:left_reader, 86, 29, 1, 11), mount(:right_reader, 68, 45, -51, 27),
    mount(:monocle, 20, 23, 0, 0),
  ]
}
