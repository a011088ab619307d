import test_tabs { css, open_tab }

with test_tabs

test "the sun is painted overhead at noon, and not at dawn" {
  tab = open_tab("/")
  box = tab.bounding_box(css("canvas"))
  expect tab.color_at(css("canvas"), box.width / 2.0, box.height * 0.06).r < 100
  tab.type("Time of day", "720")
  expect tab.color_at(css("canvas"), box.width / 2.0, box.height * 0.06).r == 255
}
