import test_tabs { BrowserTab, css, open_tab, wait }
import ../player { color_at, drag, on_canvas, open_with, point_at, set_up, sliders }
import ../rigs { mount, rig_of, scorcher }

with test_tabs

test "the sun is painted overhead at noon, and not at dawn" {
  tab = open_tab("/")
  expect color_at(tab, 60.0, 56.0).r < 100
  tab.type("Time of day", "720")
  expect color_at(tab, 60.0, 56.0).r == 255
}

test "a lens paints a bright cone with shadow beside it, which swings away from the sun" {
  tab = open_tab("/")
  tab.type("Time of day", "720")
  open_sky = color_at(tab, 85.0, 28.0).r
  set_up(tab, [mount(:left_reader, 85, 46, 0, 60)])
  expect color_at(tab, 85.0, 28.0).r > open_sky + 50
  expect color_at(tab, 93.0, 28.0).r < open_sky - 10

  tab.type("Time of day", "600")
  expect color_at(tab, 93.5, 28.0).r > color_at(tab, 84.0, 28.0).r + 50
}

fn with_two_readers() -> BrowserTab {
  tab = open_tab("/")
  set_up(tab, [mount(:left_reader, 20, 30, 0, 30), mount(:right_reader, 90, 30, 0, 30)])
  tab
}

test "dragging a lens selects it and moves it, until it's let go" {
  tab = with_two_readers()
  drag(tab, (24.0, 30.0), (44.0, 40.0))
  point_at(tab, 60.0, 25.0)
  expect sliders(tab) == "40 40 0 30"
}

test "the handles tilt a lens, and the knob curves it" {
  tab = with_two_readers()
  drag(tab, (90.0, 37.5), (90.0, 55.0))
  drag(tab, (101.6, 30.0), (110.0, 10.0))
  expect sliders(tab) == "90 30 45 100"
}

test "a knob or a handle that's taken off center doesn't jump" {
  tab = with_two_readers()

  // Each is moved a hair, across the way that it slides.
  drag(tab, (90.0, 38.5), (90.2, 38.5))
  drag(tab, (101.6, 31.0), (101.8, 31.0))
  expect sliders(tab) == "90 30 0 30"
}

test "a half-moon can be dragged by its thick end" {
  tab = open_with([rig_of(:thursday, [mount(:west_moon, 50, 30, 0, -60)])])
  tab.click("Thu")
  drag(tab, (57.5, 34.3), (67.5, 34.3))
  tab.click("West half-moon")
  expect sliders(tab) == "60 30 0 -60"
}

test "a lens can't be dragged into the roofs, or into another lens" {
  tab = with_two_readers()
  drag(tab, (90.0, 30.0), (122.0, 2.0))
  expect sliders(tab) == "110 23 0 30"
  drag(tab, (110.0, 23.0), (35.0, 30.0))
  expect sliders(tab) == "42 30 0 30"
}

test "a second finger is ignored, and an interrupted touch puts the lens back" {
  tab = with_two_readers()
  (first, second, target) =
    (on_canvas(tab, 90.0, 30.0), on_canvas(tab, 20.0, 30.0), on_canvas(tab, 70.0, 40.0))
  tab.finger_down(css("#town"), first.0, first.1)
  tab.finger_move(css("#town"), target.0, target.1)
  tab.finger_down(css("#town"), second.0, second.1, finger: 2)
  tab.finger_move(css("#town"), second.0 + 50.0, second.1, finger: 2)
  tab.finger_up(finger: 2)
  expect sliders(tab) == "70 40 0 30"
  tab.cancel_touch()
  expect sliders(tab) == "90 30 0 30"
}

test "the signs warn of a glare on thatch, and give no figure for an open order" {
  tab = open_tab("/")
  tab.type("Time of day", "720")
  set_up(tab, [mount(:left_reader, 109, 32, 0, 60)])
  expect tab.texts(css(".signs .for-bakery")) == ["Bakery"]
  expect tab.count(css(".signs small")) == 1 and tab.is_visible(css(".for-beekeeper .risky"))
}

test "smoke is painted over a roof that has been scorched" {
  set_time_limit(2m)
  tab = open_with([rig_of(:monday, scorcher())])
  tab.type("Time of day", "660")
  clear_air = color_at(tab, 62.0, 9.0).b
  tab.click("Run the day")
  wait(6s)
  expect tab.is_visible("Inn: smoke at 09:00")
  expect color_at(tab, 62.0, 9.0).b < clear_air - 30
}

test "the bathhouse's sign is under its green dome" {
  tab = open_tab("/")
  (town, sign) = (tab.bounding_box(css("#town")), tab.bounding_box(css(".signs .for-bathhouse")))
  expect (sign.x + sign.width / 2.0 - town.x).is_near(on_canvas(tab, 95.0, 0.0).0, 1.0)
  expect color_at(tab, 95.0, 6.5).g > color_at(tab, 95.0, 6.5).r + 40
}

fn town_is_in_sight_once_run(width: Int, height: Int) -> Bool {
  tab = open_with([])
  tab.resize(width, height)
  tab.click("Run the day")
  town = tab.bounding_box(css("#town"))
  in_sight = min(town.y + town.height, F64(height)) - max(town.y, 0.0)
  in_sight >= min(town.height, F64(height)) - 1.0
}

test "the day can be watched on a phone that's held sideways" {
  expect town_is_in_sight_once_run(740, 360)
}

test "so it can in a window of any shape" {
  set_time_limit(2m)
  expect town_is_in_sight_once_run(each(360, 900, 1400), each(360, 700, 1000))
}
