import test_tabs { css, open_tab }
import ./player { point_at, sliders }

with test_tabs

test "keys nudge the selected lens as far as its limits, and move the sun" {
  tab = open_tab("/")
  tab.focus(css("#town"))
  for key in ["right", "down", "down", "down", "a", "w", "e"] { tab.press(key) }
  expect sliders(tab) == "43 23 -65 31" and tab.texts(css("time")) == ["07:10"]
  for key in ["left", "up", "d", "s", "q"] { tab.press(key) }
  expect sliders(tab) == "42 24 -64 30" and tab.texts(css("time")) == ["07:00"]
}

test "an arrow key on a slider moves only that slider" {
  tab = open_tab("/")
  tab.press_in("Curve", "right")
  expect sliders(tab) == "42 25 -64 31"
}

test "no key changes a lens while the day runs" {
  tab = open_tab("/")
  tab.focus(css("#town"))
  for key in ["w", "r", "right", "w", "delete", "ctrl+z"] { tab.press(key) }
  expect tab.is_visible("Stop") and sliders(tab) == "42 25 -64 31"
}

test "a drag is dropped by Escape, or by starting the day" {
  tab = open_tab("/")
  point_at(tab, 42.0, 25.0)
  tab.pointer_down()
  point_at(tab, 60.0, 40.0)
  expect sliders(tab) == "60 40 -64 30"
  tab.press(each("escape", "r"))
  point_at(tab, 70.0, 40.0)
  tab.pointer_up()
  expect sliders(tab) == "42 25 -64 30"
}
