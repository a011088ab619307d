// A double click or tap whose first half closes something, and uncovers the page for its second.
import test_tabs { BrowserTab, css }
import ./player { open_with, run_to_evening, sliders }
import ./rigs { mount, rig_of }

with test_tabs

test "a double click on Adjust holds the sun at the smoke's time" {
  set_time_limit(2m)
  tab = open_with([rig_of(:friday, [mount(:left_reader, 50, 28, 0, 40)])])
  tab.resize(1024, 600)
  tab.click("Fri")
  run_to_evening(tab)
  tab.double_click("Adjust at 09:26")
  expect tab.count(css("dialog")) == 0 and tab.texts(css("time")) == ["09:26"]
  expect tab.texts(css(".controls h3")) == ["Left reader"] and sliders(tab) == "50 28 0 40"
}
