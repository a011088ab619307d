import ./rigs { mount, rig_of, scorcher, solution, whole_day }
import ./week { Weekday }

test "every puzzle can be won" {
  weekday = Weekday.all[each(0..Weekday.all.size)]
  expect whole_day(weekday, solution(weekday)).is_won()
}

test "the bare sun meets no order, and scorches nothing" {
  weekday = Weekday.all[each(0..Weekday.all.size)]
  day = whole_day(weekday, [])
  expect weekday.orders().all(order => order.verdict(day.readings) != :met)
  expect day.smokes().is_empty()
}

test "a day isn't won until sunset, and then it stops" {
  var day = Day(rig_of(:monday, solution(:monday)))
  day.run_until(sunset - tick)
  expect not day.is_won()
  day.advance()
  day.advance()
  expect day.is_won() and day.minute() == sunset
}

test "a day that's run in fits and starts is the same as one that's run at once" {
  var day = Day(rig_of(:monday, scorcher()))
  for (minute, reached) in [(300, 300), (401, 402), (350, 402), (720, 720), (1139, 1140)] {
    day.run_until(minute)
    expect day.minute() == reached
  }

  expect day.readings == whole_day(:monday, scorcher()).readings
}

test "smoke loses a day on which every order was met" {
  day = whole_day(:monday, scorcher())
  expect Weekday.monday.orders().all(order => order.verdict(day.readings) == :met)
  expect not day.smokes().is_empty() and not day.is_won()
}

test "a beam that's safe on damp thatch makes dry thatch smoke" {
  expect not whole_day(:friday, solution(:monday)).smokes().is_empty()
}

test "smoke begins on the line from the sun through the lens that's blamed for it" {
  day = whole_day(:friday, [
    mount(:left_reader, 20, 29, 0, 55), mount(:right_reader, 100, 29, 0, 55),
  ])
  smokes = day.smokes()
  expect smokes.map(smoke => (smoke.building, day.culprit(smoke)?.lens))
    == [(:cobbler, :left_reader), (:beekeeper, :right_reader), (:barn, :left_reader)]
  for smoke in smokes {
    pivot = day.rig.mounts[if smoke.building == :beekeeper { 1 } else { 0 }].pivot()
    slant = sun.angle_at(F64(smoke.minute)).to_radians().tan()
    at_ridge = pivot.x - slant * (pivot.y - smoke.building.ridge)
    expect (F64(smoke.meter) + 0.5).is_near(at_ridge, 2.0)
  }
}
