import test_tabs { open_tab }
import ../player { color_at, set_up }
import ../rigs { mount }

with test_tabs

test "the sun is painted overhead at noon, and not at dawn" {
  tab = open_tab("/")
  expect color_at(tab, 60.0, 56.0).r < 100
  tab.type("Time of day", "720")
  expect color_at(tab, 60.0, 56.0).r == 255
}

test "a lens paints a bright cone with shadow beside it, which swings away from the sun" {
  tab = open_tab("/")
  tab.type("Time of day", "720")
  open_sky = color_at(tab, 85.0, 28.0).r
  set_up(tab, [mount(:left_reader, 85, 46, 0, 60)])
  expect color_at(tab, 85.0, 28.0).r > open_sky + 50
  expect color_at(tab, 93.0, 28.0).r < open_sky - 10

  tab.type("Time of day", "600")
  expect color_at(tab, 93.5, 28.0).r > color_at(tab, 84.0, 28.0).r + 50
}
