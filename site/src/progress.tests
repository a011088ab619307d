import ./rigs { mount, rig_of, solution }

test "keeping one day's rig replaces it, and leaves the other days' rigs" {
  var progress = Progress()
  for weekday in Weekday.all { progress.keep(rig_of(weekday, solution(weekday))) }
  progress.keep(Rig(:monday))

  read_back = json.decode<Progress>(json.encode(progress))
  expect read_back.rig_for(:monday).mounts.is_empty()
  for weekday in Weekday.all[1..] {
    expect read_back.rig_for(weekday).mounts == solution(weekday)
  }
}

fn can_be_read(second_lens: Str, place: Int, height: Int) -> Bool {
  saved = `{"rigs":[{"weekday":"monday","mounts":[{"lens":"left_reader","place":20,"height":30},`
    + "\{\"lens\":\"{second_lens}\",\"place\":{place},\"height\":{height}}]}]}"
  json.try_decode<Progress>(saved) is not none
}

// A saved rig may not have a lens twice, from another drawer, against another or among the roofs.
test can_be_read {
  "right_reader", 42, 30 => true
  "left_reader", 90, 30  => false
  "monocle", 90, 30      => false
  "right_reader", 41, 30 => false
  "right_reader", 90, 22 => false
}
