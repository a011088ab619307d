const bread = Order { building: :bakery, wish: "Bread", from: 660, until: 780, least: 100 }

fn warmed(minute: Int, warmth: Int, building: Building = :bakery) -> Reading {
  var reading = Reading { minute }
  reading.energy[Int(building)] = warmth * sparks_per_warmth
  reading
}

test "the first and last ticks of the hours count, and those on either side don't" {
  readings = [warmed(658, 1), warmed(660, 20), warmed(778, 300), warmed(780, 4000)]
  expect bread.delivered(readings) == 320
  expect bread.delivered(readings.reversed()) == 320
}

test "warmth for another building doesn't count" {
  expect bread.verdict([warmed(700, 5000, building: :inn)]) == :too_cold
  expect bread.verdict([]) == :too_cold
}

test "an order is met from its least to its most, inclusive" {
  cream = Order { ..bread, most: 200 }
  verdicts = [99, 100, 200, 201].map(warmth => cream.verdict([warmed(700, warmth)]))
  expect verdicts == [:too_cold, :met, :met, :too_hot]
  expect bread.verdict([warmed(700, 9000)]) == :met
}
