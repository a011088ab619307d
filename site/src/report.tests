import ./rigs { mount, scorcher, solution, whole_day }

test "at noon, the bare sun brings a building ten minutes' warmth for each meter of its width" {
  for account in bare_accounts {
    expect account.spans.size == 84
    expect (account.spans[42] - 10 * account.building.width).abs() <= 2
  }
}

test "a chart adds up to its total, but for rounding down" {
  for account in accounts(whole_day(:saturday, solution(:saturday))) {
    expect 0 <= account.warmth - account.spans.sum() < account.spans.size
  }
}

test "a roof is reported at its smoke point just if it smoked" {
  day = whole_day(:monday, scorcher())
  for account in accounts(day) {
    expect ((account.hottest else 0) >= 70) == (day.smoke_from(account.building) is not none)
  }
}

test "the headline says how the day went" {
  expect headline(whole_day(:monday, solution(:monday))) == "Everyone warm, and nothing scorched"
  expect headline(whole_day(:monday, solution(:monday)[1..])) == "No smoke, but 1 order unmet"
  expect headline(whole_day(:monday, scorcher())) == "Smoke from 1 roof!"
}

test "the headline counts every roof that smoked, and an order that's too hot as unmet" {
  sharp = [mount(:left_reader, 20, 29, 0, 55), mount(:right_reader, 100, 29, 0, 55)]
  expect headline(whole_day(:friday, sharp)) == "Smoke from 3 roofs!"
  expect headline(whole_day(:tuesday, [])) == "No smoke, but 3 orders unmet"
}

expect suns(69) == "6.9 suns"
