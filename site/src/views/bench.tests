import test_tabs { css, open_tab }
import ../player { set_up, sliders }
import ../rigs { mount }

with test_tabs

test "a lens that's picked twice is mounted once, and can be put away" {
  tab = open_tab("/")
  for label in ["Left reader", "Right reader", "Right reader"] { tab.click(label) }
  expect tab.name_of(css("#town")) == "The town at 07:00, under 2 lenses"
  tab.click("Put away")
  expect tab.name_of(css("#town")) == "The town at 07:00, under 1 lens"
  expect tab.texts(css(".drawer small")) == ["on its pole", "in the drawer"]
  expect tab.is_visible("Pick a lens from the drawer to mount it, or to adjust it.")
}

test "the sliders describe the selected lens, and each lens keeps its own settings" {
  tab = open_tab("/")
  set_up(tab, [mount(:left_reader, 20, 25, -45, -20), mount(:right_reader, 90, 40, 0, 55)])
  expect tab.texts(css(".reading"))
    == ["convex 55", "0°, facing the 12:00 sun", "40 m", "90 m from the east"]
  tab.click("Left reader")
  expect tab.texts(css(".reading"))
    == ["concave 20", "45°, facing the 08:30 sun", "25 m", "20 m from the east"]
}

test "a slider can't push one lens into another" {
  tab = open_tab("/")
  set_up(tab, [mount(:left_reader, 20, 30, 0, 30), mount(:right_reader, 90, 30, 0, 30)])
  tab.type("Pole", "30")
  expect sliders(tab) == "90 30 0 30"
}
