import test_tabs { css, open_blank_tab, open_tab }
import ./player { open_with, run_to_evening, set_up, sliders }
import ./rigs { mount, rig_of, solution }

with test_tabs

test "each day has its own drawer, orders and rig, which last through a reload" {
  set_time_limit(2m)
  tab = open_tab("/")
  set_up(tab, [mount(:left_reader, 20, 40, 10, 50)])
  tab.click("Tue")
  expect tab.texts(css(".drawer span")) == ["Left reader", "Right reader", "Smoked glass"]
  expect tab.texts(css(".wanted"))
    == ["Needs 580 or more", "Needs 1,400 or more", "Needs 350 to 600"]
  set_up(tab, [mount(:left_reader, 90, 25, -5, -30)])

  tab.reload()
  expect tab.is_visible("Mind the cream") and sliders(tab) == "90 25 -5 -30"
  tab.click("Mon")
  expect sliders(tab) == "20 40 10 50"
}

test "the whole week can be played through" {
  set_time_limit(3m)
  tab = open_with(Weekday.all.map(weekday => rig_of(weekday, solution(weekday))))
  for i, weekday in Weekday.all {
    expect tab.count(css(".won-mark")) == i
    run_to_evening(tab)
    expect tab.has_text(css("dialog"), "the whole week won") == (weekday == :saturday)
    if weekday.next() is some(tomorrow) { tab.click("On to {tomorrow.label}") }
  }

  tab.reload()
  expect tab.count(css(".won-mark")) == 6
}

test "a day that's lost isn't ticked off" {
  set_time_limit(2m)
  tab = open_tab("/")
  run_to_evening(tab)
  expect not tab.is_visible("On to Tuesday") and tab.count(css(".won-mark")) == 0
}

test "turning to another day stops the one that's running" {
  tab = open_with([rig_of(:monday, solution(:monday))])
  tab.click("Run the day")
  tab.click("Wed")
  expect tab.is_visible("Run the day") and tab.is_enabled("Monocle")
  expect tab.texts(css(".wanted")) == ["Needs 540 or more", "Needs 520 or more"]
  expect tab.count(css(".tally, .last-run")) == 0
}

test "a lens that's moved in another tab doesn't change a day that's running" {
  set_time_limit(2m)
  tab = open_with([rig_of(:monday, solution(:monday))])
  other = open_tab("/")
  tab.click("Run the day")
  other.click("Put away")
  expect tab.name_of(css("#town")).ends_with("under 2 lenses")
  tab.click("Skip to evening")
  expect tab.is_visible("Everyone warm, and nothing scorched")
}

test "two tabs that work on different days keep each other's rigs and wins" {
  set_time_limit(2m)
  tab = open_with([rig_of(:monday, solution(:monday))])
  other = open_tab("/")
  other.click("Tue")
  tab.click("Run the day")
  set_up(other, [mount(:left_reader, 90, 25, -5, -30)])
  tab.click("Skip to evening")
  other.type("Curve", "10")
  tab.click("Back to the lenses")
  tab.type("Curve", "20")

  tab.reload()
  expect sliders(tab) == "90 25 -5 10" and tab.count(css(".won-mark")) == 1
  tab.click(css("button", showing: "Mon"))
  expect sliders(tab) == "55 24 -64 20"
}

test "a saved rig is refused if it mounts one lens twice" {
  (second, lenses) = each(("right_reader", "2 lenses"), ("left_reader", "1 lens"))
  saved = `{"rigs":[{"weekday":"monday","mounts":[{"lens":"left_reader","place":20,"height":30},`
    + `{"lens":"SECOND","place":90,"height":30}]}]}`
  tab = open_blank_tab()
  tab.store(:local, "progress", saved.replace("SECOND", second))
  tab.visit("/")
  expect tab.name_of(css("#town")) == "The town at 07:00, under {lenses}"
}

test "the game can be played when nothing can be saved" {
  tab = open_tab("/")
  tab.set_storage_full(true)
  set_up(tab, solution(:monday))
  expect tab.name_of(css("#town")) == "The town at 07:00, under 2 lenses"
  expect sliders(tab) == "77 24 0 35"
}

test "a newcomer is told what to do first, and can read more" {
  tab = open_tab("/")
  expect tab.is_visible(css(".coach"))
  tab.click("How to play")
  expect tab.texts(css("dialog b"))[2..6]
    == ["The forecast", "A lens's worth", "The chart", "Borrow from"]
  tab.press("r")
  tab.click("Close")
  tab.type("Height", "30")
  expect not tab.is_visible(css(".coach"))
}

test "the busiest day and its report fit a phone" {
  set_time_limit(2m)
  tab = open_with([rig_of(:saturday, solution(:saturday))])
  tab.resize(360, 740)
  tab.click("Sat")
  expect not tab.overflows_horizontally(css("html"))
  run_to_evening(tab)
  expect not tab.overflows_horizontally(css("dialog"))
}

test "from the drawer to the next morning, a double click does just what a click does" {
  set_time_limit(3m)
  (once, twice) = (open_tab("/"), open_tab("/", browser: "other"))
  for tab in [once, twice] {
    tab.set_frame_rate(4)
    set_up(tab, solution(:monday))
  }

  labels = [
    "How to play", "Close", "Left reader", "Run the day", "Stop", "Run the day", "Skip to evening",
    "Back to the lenses", "Report", "On to Tuesday", "Smoked glass", "Put away",
  ]
  shown = css("h2, h3, .reading, .drawer small, .run button")
  for label in labels {
    once.click(label)
    twice.double_click(label)
    expect (label, twice.texts(shown)) == (label, once.texts(shown))
  }
}

test "the page survives being used at random" {
  set_time_limit(4m)
  open_with([]).run_random_steps(60)
}
