// Borrowing another day's setup, as a player does it.
import test_tabs { BrowserTab, css, open_tab, role, wait }
import ./player {
  drag, forecasts, open_with, point_at, run_to_evening, save_from_other_tab, saved_by, settle,
  sliders,
}
import ./rigs { mount, rig_of, solution, whole_day }

with test_tabs

// Opens a day with these lenses up, when Monday has its pair.
fn after_monday(weekday: Weekday, mounts: [Mount]) -> BrowserTab {
  tab = open_with([rig_of(:monday, solution(:monday)), rig_of(weekday, mounts)])
  tab.click(weekday.label.first_bytes(3))
  tab
}

fn borrow_from(tab: BrowserTab, day: Str) {
  tab.click("Borrow from")
  tab.click(role(:menuitem, day))
}

fn settled_forecasts(tab: BrowserTab) -> List<Text> {
  settle()
  forecasts(tab)
}

fn saved_mounts(tab: BrowserTab, weekday: Weekday) -> List<Mount> {
  saved_by(tab).rig_for(weekday).mounts
}

test "on a first visit, only Monday has anything to lend" {
  set_time_limit(2m)
  tab = open_tab("/")
  tab.click("Borrow from")
  days = tab.texts(role(:menuitem))
  expect days == ["Tuesday", "Wednesday", "Thursday", "Friday", "Saturday"]
  expect days.all(day => tab.is_disabled(day))
  tab.press("escape")

  tab.click("Tue")
  tab.click("Borrow from")
  others = tab.texts(role(:menuitem))
  expect others == ["Monday", "Wednesday", "Thursday", "Friday", "Saturday"]
  expect others.filter(day => tab.is_enabled(day)) == ["Monday"]
  tab.click("Monday")
  expect sliders(tab) == "42 25 -64 30" and settled_forecasts(tab) == ["388", "1,022", "896"]
}

test "borrowing from a day that's won is one saved step, and moves neither the sun nor a win" {
  set_time_limit(2m)
  tab = after_monday(:tuesday, [])
  tab.click("Mon")
  run_to_evening(tab)
  tab.click("On to Tuesday")
  tab.type("Time of day", "720")
  borrow_from(tab, "Monday")
  expect tab.is_visible("Borrowed from Monday. Put up the left reader and right reader.")
  expect tab.name_of(css("#town")) == "The town at 12:00, under 2 lenses"
  expect settled_forecasts(tab) == ["567", "1,458", "765"] and saved_by(tab).won == [:monday]

  tab.click("Undo")
  expect settled_forecasts(tab) == ["384", "1,022", "903"] and tab.is_disabled("Undo")
  tab.click("Redo")
  tab.reload()
  expect settled_forecasts(tab) == ["567", "1,458", "765"]
  expect saved_mounts(tab, :tuesday) == solution(:monday)
}

test "a lens that's up already moves, and my other lens stays, and stays selected" {
  set_time_limit(2m)
  own = [mount(:left_reader, 30, 30, 0, 10), mount(:smoked, 58, 44, 15, -57)]
  tab = after_monday(:tuesday, own)
  tab.click("Smoked glass")
  expect settled_forecasts(tab) == ["295", "1,087", "443"]
  borrow_from(tab, "Monday")
  expect tab.is_visible("Borrowed from Monday. Put up the right reader. Moved the left reader.")
  expect sliders(tab) == "58 44 15 -57" and settled_forecasts(tab) == ["569", "1,470", "428"]
  tab.click("Undo")
  expect settled_forecasts(tab) == ["295", "1,087", "443"] and saved_mounts(tab, :tuesday) == own
}

test "borrowing again adds no step, and what's borrowed is a copy" {
  set_time_limit(2m)
  tab = after_monday(:tuesday, [])
  for _ in 0..2 { borrow_from(tab, "Monday") }
  expect tab.is_visible("Nothing changed by borrowing from Monday.")
  expect not tab.is_visible("Borrowed from Monday. Put up the left reader and right reader.")
  tab.click("Undo")
  expect saved_mounts(tab, :tuesday).is_empty()
  tab.click("Redo")
  tab.type("Curve", "50")
  expect settled_forecasts(tab) == ["598", "1,458", "739"]

  tab.click("Mon")
  expect sliders(tab) == "55 24 -64 35"
  tab.type("Tilt", "0")
  tab.click("Tue")
  expect sliders(tab) == "55 24 -64 50"
}

test "a borrowing that changes nothing leaves Redo as it was" {
  tab = after_monday(:tuesday, solution(:monday))
  tab.type("Curve", "50")
  tab.click("Undo")
  borrow_from(tab, "Monday")
  expect tab.is_disabled("Undo")
  tab.click("Redo")
  expect sliders(tab) == "55 24 -64 50"
}

test "a borrowing is a step of its own, between moves of one slider" {
  tab = after_monday(:tuesday, [mount(:left_reader, 30, 30, 0, 10)])
  tab.type("Curve", "20")
  borrow_from(tab, "Monday")
  tab.type("Curve", "50")
  for expected in ["55 24 -64 35", "30 30 0 20", "30 30 0 10"] {
    tab.click("Undo")
    expect sliders(tab) == expected
  }
}

test "Saturday can use Thursday's work on the bakery" {
  set_time_limit(2m)
  own = [mount(:right_reader, 34, 23, 18, 32)]
  tab = open_with([rig_of(:thursday, solution(:thursday)), rig_of(:saturday, own)])
  tab.click("Sat")
  borrow_from(tab, "Thursday")
  expect saved_mounts(tab, :saturday) == own + solution(:thursday)
  expect settled_forecasts(tab) == ["385", "1,802", "286", "341"]
}

test "what's borrowed is what another tab has just set" {
  set_time_limit(2m)
  tab = after_monday(:tuesday, [])
  other = open_tab("/")
  other.click("Mon")
  other.type("Curve", "50")
  borrow_from(tab, "Monday")
  expect sliders(tab) == "55 24 -64 50" and settled_forecasts(tab) == ["598", "1,458", "739"]
}

test "borrowing goes by both days' newest rigs, though this tab hasn't heard of them" {
  tab = after_monday(:tuesday, [])
  lent = [mount(:left_reader, 55, 24, -64, 50), mount(:right_reader, 77, 24, 0, 35)]
  smoked = mount(:smoked, 80, 30, 0, 0)
  save_from_other_tab(tab, it => it.keep(rig_of(:monday, lent)), is_heard: false)
  save_from_other_tab(tab, it => it.keep(rig_of(:tuesday, [smoked])), is_heard: false)
  borrow_from(tab, "Monday")
  expect tab.is_visible(
    "Borrowed from Monday. Put up the left reader. Your other lenses leave no room for the right reader."
  )
  expect saved_mounts(tab, :tuesday) == [smoked, lent[0]] and saved_mounts(tab, :monday) == lent
  tab.click("Undo")
  expect saved_mounts(tab, :tuesday) == [smoked]
}

test "the last run outlasts a borrowing, and the next run has the borrowed lenses" {
  set_time_limit(2m)
  tab = after_monday(:friday, [])
  run_to_evening(tab)
  tab.click("Back to the lenses")
  borrow_from(tab, "Monday")
  expect settled_forecasts(tab) == ["567", "1,458", "579"]
  expect tab.texts(css(".last-run")) == ["Last run 384", "Last run 1,022", "Last run 553"]
  expect tab.is_visible("The last run is from before your last change.")
  tab.click("Report")
  expect tab.texts(css("dialog .tally")) == ["384", "1,022", "553"]
  tab.click("Back to the lenses")

  run_to_evening(tab)
  expect tab.texts(css(".thatch .danger")) == ["Inn: smoke at 10:00", "Weaver: smoke at 15:24"]
}

test "a day whose lenses aren't in this drawer can be chosen, and the page says why none came" {
  tab = after_monday(:wednesday, [])
  borrow_from(tab, "Monday")
  expect tab.is_visible(
    "Nothing changed by borrowing from Monday. Wednesday's drawer lacks the left reader and right reader."
  )
  expect tab.is_disabled("Undo") and saved_mounts(tab, :wednesday).is_empty()
}

test "nothing can be borrowed while the day runs" {
  tab = after_monday(:tuesday, [])
  expect tab.is_enabled("Borrow from")
  tab.click("Run the day")
  expect tab.is_disabled("Borrow from")
}

test "the keyboard can borrow, and a day's first letter isn't taken for a shortcut" {
  own = mount(:left_reader, 20, 30, 0, 10)
  tab = open_with([rig_of(:wednesday, solution(:wednesday)), rig_of(:friday, [own])])
  tab.click("Fri")
  tab.press_in("Borrow from", "enter")
  tab.press("w")
  tab.press("enter")
  expect saved_mounts(tab, :friday) == [own] + solution(:wednesday)
  expect tab.is_focused("Borrow from")
  tab.press("ctrl+z")
  expect saved_mounts(tab, :friday) == [own]
}

const both_put_up = "Borrowed from Monday. Put up the left reader and right reader."

fn notices(tab: BrowserTab) -> List<Text> { tab.texts(css(".toast > span")) }

test "a borrowing's notice goes with Undo, and Redo doesn't bring it back" {
  tab = after_monday(:tuesday, [])
  borrow_from(tab, "Monday")
  expect notices(tab) == [both_put_up]
  tab.click("Undo")
  expect notices(tab) == []
  tab.click("Redo")
  expect notices(tab) == [] and saved_mounts(tab, :tuesday) == solution(:monday)
}

test "a borrowing's notice goes when a lens is put away, or another day is opened" {
  tab = after_monday(:tuesday, [])
  borrow_from(tab, "Monday")
  steps: List<Text> = if each(true, false) { ["Put away"] } else { ["Sat", "Tue"] }
  for step in steps {
    tab.click(step)
    expect notices(tab) == []
  }
}

test "a borrowing's notice stays its ten seconds, though the sun is moved or a lens selected" {
  tab = after_monday(:tuesday, [])
  borrow_from(tab, "Monday")
  tab.type("Time of day", "720")
  tab.click("Right reader")
  wait(9s)
  expect notices(tab) == [both_put_up]
  wait(1s)
  expect notices(tab) == []
}

test "closing a borrowing's notice doesn't bring back the one that it replaced" {
  tab = after_monday(:tuesday, [])
  for _ in 0..2 { borrow_from(tab, "Monday") }
  expect notices(tab) == ["Nothing changed by borrowing from Monday."]
  tab.click("Dismiss")
  expect notices(tab) == []
}

test "a borrowing's notice outlasts a drag that's canceled, and another day's change" {
  tab = after_monday(:tuesday, [])
  borrow_from(tab, "Monday")
  point_at(tab, 55.0, 24.0)
  tab.pointer_down()
  point_at(tab, 30.0, 40.0)
  tab.press("escape")
  tab.pointer_up()
  save_from_other_tab(tab, it => it.keep(rig_of(:monday, [])))
  expect notices(tab) == [both_put_up] and tab.texts(css(".toast button")) == ["×"]

  drag(tab, (55.0, 24.0), (30.0, 40.0))
  expect notices(tab) == []
}

test "the notice of no room and a borrowing's replace each other for good" {
  crowd = [
    mount(:left_reader, 26, 34, 0, 0), mount(:smoked, 60, 34, 0, 0),
    mount(:right_reader, 94, 34, 0, 0),
  ]
  tab = open_with([rig_of(:tuesday, crowd), rig_of(:saturday, crowd)])
  tab.click("Sat")
  tab.click("Monocle")
  borrow_from(tab, "Tuesday")
  expect notices(tab) == ["Nothing changed by borrowing from Tuesday."]
  tab.click("Dismiss")
  expect notices(tab) == []

  borrow_from(tab, "Tuesday")
  tab.click("Monocle")
  wait(4s)
  expect notices(tab) == ["There's no room for it. Move the other lenses aside."]
  wait(1s)
  expect notices(tab) == []
}

test "at 1280 by 800, a long notice hides nothing that Saturday's player needs" {
  set_time_limit(2m)
  own = [mount(:left_reader, 10, 46, 0, 0), mount(:smoked, 30, 23, 0, 0)]
  lent = solution(:saturday).filter(it => it.lens != :smoked)
  week = [rig_of(:tuesday, own), rig_of(:saturday, lent), rig_of(:friday, solution(:friday))]
  tab = open_with(week)
  for day in Weekday.all {
    save_from_other_tab(tab, it => it.record(whole_day(day, solution(day))))
  }

  tab.resize(1280, 800)
  for (open, lender) in [("Tue", "Saturday"), ("Sat", "Friday")] {
    tab.click(css("[role=tab]", showing: open))
    borrow_from(tab, lender)
    settle()
    notice = tab.bounding_box(css(".toast:first-child"))
    needed = css("#town, .order, .run button, .bench, .sweep, [role=tab], .tools")
    expect tab.bounding_boxes(needed)
      .all(box => box.y >= 0.0 and box.y + box.height <= 800.0 and not box.overlaps(notice))
  }
}

test "on a phone, the days and the notice fit, and a finger can borrow" {
  tab = after_monday(:saturday, [])
  tab.resize(390, 800)
  tab.tap("Borrow from")
  menu = tab.bounding_box(role(:menu))
  tab.tap("Monday")
  for box in [menu, tab.bounding_box(css(".toast"))] {
    expect box.x >= 0.0 and box.x + box.width <= 390.0
    expect box.y >= 0.0 and box.y + box.height <= 800.0
  }

  expect saved_mounts(tab, :saturday) == solution(:monday)
  expect not tab.overflows_horizontally(css("html"))
}
