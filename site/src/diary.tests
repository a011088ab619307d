import test_tabs
import ./player { open_with, run_to_evening, sliders }
import ./rigs { rig_of, solution }

with test_tabs

test "Undo goes back to the rig that won, though the same slider was moved before and after" {
  set_time_limit(2m)
  tab = open_with([rig_of(:monday, solution(:monday))])
  tab.type("Curve", "34")
  run_to_evening(tab)
  expect tab.is_visible("Everyone warm, and nothing scorched")
  tab.click("Back to the lenses")
  tab.type("Curve", "60")
  tab.click("Undo")
  expect sliders(tab) == "55 24 -64 34"
}
