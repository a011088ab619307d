import test_tabs { BrowserTab, css, open_tab, wait }
import ./player { forecasts, open_day, point_at, run_to_evening, settle }
import ./rigs { mount, rig_of, solution }
import ./week { Weekday }

with test_tabs

fn results(tab: BrowserTab) -> List<Text> { tab.texts(css("aside .result")) }
fn worths(tab: BrowserTab) -> List<Text> { tab.texts(css(".worth b")) }

test "a first visit has forecasts, and saves nothing" {
  set_time_limit(2m)
  tab = open_tab("/")
  settle()
  expect results(tab) == ["Forecast 388 Too cold", "Forecast 1,022 Too cold"]
  expect tab.texts(css(".worth")) == ["Left reader +4", "Left reader 0"]
  expect tab.stored_keys(:local).is_empty() and tab.is_disabled("Undo")
  tab.click("Put away")
  settle()
  expect forecasts(tab) == ["384", "1,022"] and tab.count(css(".worth")) == 0
}

test "a rig that's on course isn't won until it's run, wherever the sun is held" {
  set_time_limit(2m)
  tab = open_day(:monday, solution(:monday))
  saved = tab.stored(:local, "progress")
  tab.type("Time of day", "1000")
  expect results(tab) == ["Forecast 567 On course", "Forecast 1,458 On course"]
  expect tab.count(css(".won-mark")) == 0 and tab.is_disabled("Report")
  expect tab.stored(:local, "progress") == saved
}

test "the forecast gives way to a run and its report, and returns beside that run's tally" {
  set_time_limit(2m)
  tab = open_day(:monday, solution(:monday))
  tab.click("Run the day")
  expect results(tab) == ["Received 0", "Received 0"]
  tab.click("Skip to evening")
  tab.click("Back to the lenses")
  tab.type("Curve", "50")
  settle()
  expect results(tab)
    == ["Forecast 598 On course Last run 567", "Forecast 1,458 On course Last run 1,458"]

  tab.click("Report")
  expect tab.texts(css("dialog .result")) == ["Received 567 Met", "Received 1,458 Met"]
  expect tab.count(css(".forecast, .worth")) == 0
  tab.click("Back to the lenses")
  tab.click("Undo")
  settle()
  expect forecasts(tab) == ["567", "1,458"]

  tab.click("Run the day")
  tab.click("Stop")
  expect results(tab) == ["Forecast 567 On course", "Forecast 1,458 On course"]
}

test "the dairy is too hot without its shade, and its gauge is past the mark" {
  set_time_limit(2m)
  tab = open_day(:tuesday, solution(:tuesday))
  expect forecasts(tab) == ["732", "1,486", "438"]
  expect tab.texts(css(".standing")) == ["On course", "On course", "On course"]
  tab.click("Smoked glass")
  settle()
  expect worths(tab) == ["+1", "+47", "-348"]
  tab.click("Put away")
  settle()
  expect forecasts(tab) == ["731", "1,439", "786"]
  expect tab.texts(css(".standing")) == ["On course", "On course", "Too hot"]

  // The bakery's gauge is full at 1,750.
  (gauge, fill) =
    (tab.bounding_box(css(".for-bakery .gauge")), tab.bounding_box(css(".for-bakery .fill")))
  expect fill.width.is_near(gauge.width * 1439.0 / 1750.0, 0.5)
}

test "the forecasts follow a lens in hand, and come back when the drag is cancelled" {
  set_time_limit(2m)
  tab = open_day(:saturday, solution(:saturday))
  expect forecasts(tab) == ["704", "1,417", "457", "904"]
  point_at(tab, 57.0, 23.0)
  tab.pointer_down()
  point_at(tab, 10.0, 40.0)
  expect forecasts(tab).is_empty() and tab.count(css(".standing", text: "Out of date")) == 4

  settle()
  var moved = rig_of(:saturday, solution(:saturday))
  expect moved.put(mount(:left_reader, 10, 40, -74, 42))
  readings = rigs.whole_day(:saturday, moved.mounts).readings
  expect forecasts(tab)
    == Weekday.saturday.orders().map(order => order.delivered(readings).with_commas())

  tab.press("escape")
  expect forecasts(tab).is_empty()
  settle()
  expect forecasts(tab) == ["704", "1,417", "457", "904"] and tab.is_disabled("Undo")
}

test "nothing foretells smoke, and what was listed is marked once the rig has changed" {
  set_time_limit(2m)
  tab = open_day(:monday, [
    mount(:left_reader, 55, 24, -64, 35), mount(:right_reader, 77, 30, 0, 55),
  ])
  expect results(tab) == ["Forecast 699 On course", "Forecast 1,542 On course"]
  expect tab.has_text(css(".thatch"), "Smoke isn't forecast: only a run will tell.")
  expect tab.count(css(".thatch .danger")) == 0

  run_to_evening(tab)
  tab.click("Back to the lenses")
  expect tab.is_visible("Inn: smoke at 13:18") and tab.count(css(".won-mark")) == 0
  tab.type("Curve", "36")
  expect tab.is_visible("The last run and its smoke are from before your last change.")
}

test "the forecasts follow another tab's save, and are never shown under another day" {
  set_time_limit(2m)
  tab = open_day(:wednesday, solution(:wednesday))
  expect forecasts(tab) == ["597", "560"]
  other = open_tab("/")
  other.click("Monocle")
  other.type("Curve", "21")
  expect forecasts(tab) != ["597", "560"]
  settle()
  expect forecasts(tab) == ["610", "572"]

  tab.click("Monocle")
  tab.type("Curve", "22")
  tab.click("Tue")
  always(
    () => tab.texts(css(".forecast")) is ["…", "…", "…"] | ["384", "1,022", "903"],
    () => settle(),
  )
  expect forecasts(tab) == ["384", "1,022", "903"]
}

test "a day can be run before its forecasts have come, and they come afterward" {
  set_time_limit(2m)
  tab = open_day(:monday, solution(:monday))
  tab.type("Curve", "50")
  expect forecasts(tab).is_empty()
  tab.press("r")
  expect tab.is_visible("Stop")
  tab.click("Stop")
  settle()
  expect forecasts(tab) == ["598", "1,458"]
}

test "the worth is that of the lens that's selected now, on the rig as it is now" {
  set_time_limit(2m)
  tab = open_day(:monday, solution(:monday))
  expect tab.texts(css(".worth")) == ["Left reader +210", "Left reader 0"]
  tab.click("Right reader")
  expect tab.texts(css(".worth")) == ["Right reader …", "Right reader …"]
  expect forecasts(tab) == ["567", "1,458"]
  settle()
  expect tab.texts(css(".worth")) == ["Right reader -126", "Right reader +436"]

  tab.click("Left reader")
  settle()
  tab.type("Curve", "50")
  expect worths(tab) == ["…", "…"]
  settle()
  expect worths(tab) == ["+241", "0"]
}

test "each of Saturday's lenses has its own worth" {
  set_time_limit(2m)
  tab = open_day(:saturday, solution(:saturday))
  tab.click("Monocle")
  settle()
  expect worths(tab) == ["0", "-233", "-55", "-28"]
  tab.click("East half-moon")
  settle()
  expect worths(tab) == ["0", "+568", "0", "+314"]
}

// In a test, each of the worker's jobs takes 10 ms.
test "the figures keep coming while the changes do, but aren't called current" {
  set_time_limit(2m)
  tab = open_day(:monday, solution(:monday))
  for curve in 50..55 {
    tab.type("Curve", "{curve}")
    wait(4ms)
    expect forecasts(tab).is_empty()
  }

  expect tab.texts(css(".forecast")) == ["598", "1,458"]
}

test "a job that Undo has overtaken doesn't replace figures that are right" {
  set_time_limit(2m)
  tab = open_day(:monday, solution(:monday))
  tab.type("Curve", "50")
  tab.press("ctrl+z")
  always(() => forecasts(tab) == ["567", "1,458"], () => settle())
}
