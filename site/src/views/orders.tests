import test_tabs { css, open_tab, wait }
import ../heat { Reading }
import ../player { drag, run_to_evening, set_up, sliders }
import ../rigs { scorcher, solution, whole_day }
import ../town { Building }

with test_tabs

// Adds up a building's warmth over some ticks, without the code that the page uses.
fn warmth(readings: [Reading], building: Building) -> Text {
  (readings.sum(reading => reading.energy[Int(building)]) / 1000).with_commas()
}

test "an order states its hours, and a click on it holds the sun in their middle" {
  tab = open_tab("/")
  expect tab.texts(css(".order .hours")) == ["06:30–07:30", "11:00–13:00"]
  expect tab.texts(css(".wish")) == ["Hot baths at dawn", "Ovens hot at noon"]
  expect tab.texts(css(".wanted")) == ["Needs 500 or more", "Needs 1,300 or more"]
  tab.click(css("aside button", showing: "Bakery"))
  expect tab.texts(css("time")) == ["12:00"]
}

test "the sundial marks an order's hours under the place where the slider reaches them" {
  tab = open_tab("/")
  (slider, mark) = (tab.bounding_box("Time of day"), tab.bounding_box(css(".sundial .for-bakery")))
  for (x, time) in [(mark.x, "11:00"), (mark.x + mark.width, "13:00")] {
    tab.point_at("Time of day", x - slider.x, slider.height / 2.0)
    tab.pointer_down()
    tab.pointer_up()
    expect tab.texts(css("time")) == [time]
  }
}

test "each order fills during its own hours, whether the day is watched or skipped" {
  set_time_limit(2m)
  readings = whole_day(:monday, solution(:monday)).readings
  (baths, bread) = (warmth(readings[45..75], :bathhouse), warmth(readings[180..240], :bakery))
  tab = open_tab("/")
  tab.set_frame_rate(4)
  set_up(tab, solution(:monday))
  tab.click("Run the day")
  wait(5s)
  expect tab.texts(css("aside .tally")) == [baths, "0"]
  expect tab.texts(css("aside .result")) == ["Received {baths} Met", "Received 0"]
  tab.click("Skip to evening")
  expect tab.texts(css("aside .tally")) == [baths, bread]
}

test "nothing can be moved while the day runs" {
  tab = open_tab("/")
  tab.set_frame_rate(4)
  set_up(tab, solution(:monday))
  tab.click("Run the day")
  drag(tab, (77.0, 24.0), (90.0, 40.0))
  expect sliders(tab) == "77 24 0 35"
  expect ["Curve", "Put away", "Left reader", "Time of day"].all(label => tab.is_disabled(label))

  tab.click("Stop")
  drag(tab, (77.0, 24.0), (90.0, 40.0))
  expect sliders(tab) == "90 40 0 35"
}

test "a day that's stopped starts again from sunrise, with nothing carried over" {
  set_time_limit(2m)
  tab = open_tab("/")
  tab.set_frame_rate(4)
  tab.click("Run the day")
  wait(4s)
  expect tab.texts(css(".standing"))[0] == "Too cold"
  tab.click("Stop")
  tab.click("Run the day")
  wait(500ms)
  expect tab.texts(css("time"))[0] < "06:00"
  expect tab.texts(css(".tally")) == ["0", "0"]
}

test "the bare sun spoils the cream, and each gauge ends on the right side of its marks" {
  set_time_limit(2m)
  tab = open_tab("/")
  tab.click("Tue")
  run_to_evening(tab)
  expect tab.texts(css("dialog .standing")) == ["Too cold", "Too cold", "Too hot"]
  for (building, is_past_mark) in [("bakery", false), ("dairy", true)] {
    fill = tab.bounding_box(css("dialog .for-{building} .fill"))
    mark = tab.bounding_box(css("dialog .for-{building} .mark:last-child"))
    expect (fill.x + fill.width > mark.x) == is_past_mark
  }
}

test "a double click on Stop leaves the day stopped" {
  tab = open_tab("/")
  tab.click("Run the day")
  tab.double_click("Stop")
  expect tab.is_visible("Run the day") and tab.is_disabled("Report")
}

test "a double click on Run the day doesn't skip it" {
  tab = open_tab("/")
  tab.double_click("Run the day")
  expect tab.is_visible("Stop") and not tab.is_visible(css("dialog"))
}
