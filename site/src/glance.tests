import ./rigs { mount }
import ./sun { noon, sunrise, sunset }

test "the bare sun is never called a glare" {
  for minute in sunrise..=sunset by 10 {
    expect not at(:friday, [], minute).any(glance => glance is :glare(_, _))
  }
}

test "a glare is risky by that day's smoke point" {
  // Twenty meters of light, less 8%, are gathered onto about four.
  mounts = [mount(:left_reader, 65, 36, 0, 45)]
  expect at(:monday, mounts, noon)[Int(Building.inn)] is :glare(40..=69, false)
  expect at(:friday, mounts, noon)[Int(Building.inn)] is :glare(40..=69, true)
}

test "a glare is risky from exactly the smoke point" {
  (heat, expected) = each((7999, Glance.glare(39, false)), (8000, Glance.glare(40, true)))
  var reading = Reading { minute: noon }
  reading.thatch[Building.inn.east] = heat
  expect of_building(:friday, reading, :inn) == expected
}
