import ./lens { Mount }
import ./rigs { mount, rig_of, solution }
import ./week { Weekday }

fn notice_of(weekday: Weekday, own: [Mount], from: Weekday) -> Text {
  (before, lender) = (rig_of(weekday, own), rig_of(from, solution(from)))
  var after = copy before
  after.borrow(lender)
  Loan { lender, before, after }.notice()
}

test "the notice names what was put up or moved, and not what already stood so" {
  expect notice_of(:saturday, [], :thursday)
    == "Borrowed from Thursday. Put up the monocle, east half-moon and west half-moon."
  expect notice_of(:tuesday, [mount(:left_reader, 55, 24, -64, 36)], :monday)
    == "Borrowed from Monday. Put up the right reader. Moved the left reader."
  expect notice_of(:tuesday, solution(:monday)[..1], :monday)
    == "Borrowed from Monday. Put up the right reader."
  expect notice_of(:tuesday, solution(:monday), :monday)
    == "Nothing changed by borrowing from Monday."
}

test "the notice says which lenses stayed behind, and why" {
  expect notice_of(:tuesday, [mount(:smoked, 50, 30, 0, 0)], :friday)
    == "Borrowed from Friday. Put up the right reader. "
      + "Your other lenses leave no room for the left reader. Tuesday's drawer lacks the monocle."
  expect notice_of(:wednesday, [], :monday)
    == "Nothing changed by borrowing from Monday. "
      + "Wednesday's drawer lacks the left reader and right reader."
}
