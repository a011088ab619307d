import test_tabs { css, open_tab }
import ../player { open_with, set_up, sliders }
import ../rigs { mount, rig_of }

with test_tabs

test "a lens that's picked twice is mounted once, and can be put away" {
  tab = open_tab("/")
  for label in ["Left reader", "Right reader", "Right reader"] { tab.click(label) }
  expect tab.name_of(css("#town")) == "The town at 07:00, under 2 lenses"
  tab.click("Put away")
  expect tab.name_of(css("#town")) == "The town at 07:00, under 1 lens"
  expect tab.texts(css(".drawer small")) == ["on its pole", "in the drawer"]
  expect tab.is_visible("Pick a lens from the drawer to mount it, or to adjust it.")
}

test "the sliders describe the selected lens, and each lens keeps its own settings" {
  tab = open_tab("/")
  set_up(tab, [mount(:left_reader, 20, 25, -45, -20), mount(:right_reader, 90, 40, 0, 55)])
  expect tab.texts(css(".reading"))
    == ["convex 55", "0°, facing the 12:00 sun", "40 m", "90 m from the east"]
  tab.click("Left reader")
  expect tab.texts(css(".reading"))
    == ["concave 20", "45°, facing the 08:30 sun", "25 m", "20 m from the east"]
}

test "a slider can't push one lens into another" {
  tab = open_tab("/")
  set_up(tab, [mount(:left_reader, 20, 30, 0, 30), mount(:right_reader, 90, 30, 0, 30)])
  tab.type("Pole", "30")
  expect sliders(tab) == "90 30 0 30" and tab.is_visible("The left reader is in the way.")
  tab.type("Pole", "60")
  expect not tab.is_visible("The left reader is in the way.")
}

test "a run of one slider is undone as one step, and can be redone" {
  tab = open_tab("/")
  for curve in ["40", "50", "60"] { tab.type("Curve", curve) }
  tab.type("Height", "40")
  tab.click("Put away")
  for expected in ["42 40 -64 60", "42 25 -64 60", "42 25 -64 30"] {
    tab.click("Undo")
    expect sliders(tab) == expected
  }

  expect tab.is_disabled("Undo")
  tab.click("Redo")
  expect sliders(tab) == "42 25 -64 60"
}

test "Undo can't reach into a running day, another day, or another tab's work" {
  tab = open_tab("/")
  tab.type("Curve", "40")
  expect tab.is_enabled("Undo")
  match each(0..3) {
    0 => tab.click("Run the day")
    1 => tab.click("Tue")
    else => open_tab("/").click("Right reader")
  }

  expect tab.is_disabled("Undo")
}

test "a lens stays in the drawer if the sky has no room for it" {
  mounts = [
    mount(:left_reader, 26, 34, 0, 0), mount(:smoked, 60, 34, 0, 0),
    mount(:right_reader, 94, 34, 0, 0),
  ]
  tab = open_with([rig_of(:saturday, mounts)])
  tab.click("Sat")
  tab.click("Monocle")
  expect tab.is_visible("There's no room for it. Move the other lenses aside.")
  expect tab.name_of(css("#town")) == "The town at 07:00, under 3 lenses"
}
