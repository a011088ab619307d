import ./lens { Lens, Mount }
import ./rigs { mount, rig_of, solution, through_a_pane, whole_day }
import ./week { Weekday }

fn tallies(weekday: Weekday, mounts: [Mount]) -> List<Int> {
  Forecast(rig_of(weekday, mounts)).tallies
}

test "the forecasts are those of the ticket's rigs" {
  expect tallies(:monday, [mount(:left_reader, 42, 25, -64, 30)]) == [388, 1022]
  expect tallies(:monday, []) == [384, 1022]
  expect tallies(:monday, solution(:monday)) == [567, 1458]
  expect tallies(:tuesday, solution(:tuesday)) == [732, 1486, 438]
  expect tallies(:wednesday, solution(:wednesday)) == [597, 560]
  expect tallies(:friday, through_a_pane()) == [284, 922, 264]
  expect tallies(:saturday, solution(:saturday)) == [704, 1417, 457, 904]
}

test "each day's forecasts are what its run gives" {
  weekday = each(Weekday.all)
  readings = whole_day(weekday, solution(weekday)).readings
  expect tallies(weekday, solution(weekday))
    == weekday.orders().map(order => order.delivered(readings))
}

test "a forecast is current only for its own rig, and says nothing of another day" {
  (up, bare) = (rig_of(:tuesday, solution(:tuesday)), Rig(:tuesday))
  (made, cream) = (Forecast(up), Weekday.tuesday.orders()[2])
  expect figure(made, up, cream) == :current(438)
  expect figure(made, bare, cream) == :out_of_date(438)
  expect figure(made, rig_of(:saturday, up.mounts), cream) == :unknown
  expect figure(none, up, cream) == :unknown
}

fn worths(weekday: Weekday, mounts: [Mount], lens: Lens) -> List<Int> {
  rig = rig_of(weekday, mounts)
  (whole, rest) = (Forecast(rig), Forecast(rig.without(lens)))
  weekday.orders().filter_map(order => worth(whole, rest, rig, lens, order))
}

test "a lens is worth what the ticket says, which is less than nothing where it casts a shadow" {
  expect worths(:monday, solution(:monday), :right_reader) == [-126, 436]
  expect worths(:tuesday, solution(:tuesday), :smoked) == [1, 47, -348]
  expect worths(:friday, through_a_pane(), :right_reader) == [0, -100, 12]
  expect worths(:friday, through_a_pane(), :monocle) == [0, 0, 0]
}

test "a lens has no worth until both forecasts are for this rig and this lens" {
  (rig, baths) = (rig_of(:monday, solution(:monday)), Weekday.monday.orders()[0])
  (whole, rest) = (Forecast(rig), Forecast(rig.without(:left_reader)))
  expect worth(whole, rest, rig, :left_reader, baths) == 210
  expect worth(whole, rest, rig, :right_reader, baths) is none
  expect worth(rest, rest, rig, :left_reader, baths) is none
  expect worth(whole, none, rig, :left_reader, baths) is none
}
