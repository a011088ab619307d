import test_tabs { BrowserTab, becomes_true, css, open_tab, role, wait }
import ../lens { Mount }
import ../player { open_with, run_to_evening, set_up }
import ../rigs { mount, rig_of, scorcher, solution, through_a_pane, whole_day, with_a_bystander }
import ../town { Building }

with test_tabs

fn after_day(mounts: [Mount]) -> BrowserTab {
  tab = open_tab("/")
  tab.set_frame_rate(4)
  set_up(tab, mounts)
  run_to_evening(tab)
  tab
}

// When a roof first reached Monday's seven suns, worked out from the readings.
fn first_smoke(mounts: [Mount], building: Building) -> Text {
  reading = whole_day(:monday, mounts).readings
      .first_where(it => it.thatch[building.east..building.west()].any(heat => heat >= 84_000))
    else panic("it never smoked")
  sun.clock(reading.minute)
}

// The blue in the air just above the inn's east eave, as the scorcher's replay frames it.
fn air_over_inn(tab: BrowserTab) -> Int {
  box = tab.bounding_box(css("#replay"))
  tab.color_at(css("#replay"), 0.611 * box.width, 0.72 * box.height).b
}

test "the replay leads up to the first smoke, shows it, and can be played again" {
  set_time_limit(2m)
  expect first_smoke(scorcher(), :inn) == "09:00"
  tab = after_day(scorcher())
  expect tab.texts(css(".blame"))
    == ["The inn's thatch began to smoke at 09:00, in light from the left reader."]
  expect tab.attribute(css(".chart.for-inn line"), "x1") == "540"
    and tab.count(css(".chart line")) == 1
  expect tab.texts(css(".screen time"))[0] < "08:45"
  clear_air = air_over_inn(tab)

  expect becomes_true(4s, () => tab.is_visible(css("time.smoking")))
  expect tab.texts(css(".screen time")) == ["09:00"]
  wait(3s)
  expect tab.texts(css(".screen time")) == ["09:16"]
  expect air_over_inn(tab) < clear_air - 30
  tab.click("Replay")
  expect tab.texts(css(".screen time"))[0] < "08:45"
}

test "Adjust goes back to the lens that did it, with the sun where it was" {
  set_time_limit(2m)
  tab = after_day(scorcher())
  tab.click("Adjust at 09:00")
  expect tab.texts(css("time")) == ["09:00"] and tab.texts(css(".controls h3")) == ["Left reader"]
  expect tab.is_visible("Inn: smoke at 09:00")
}

test "each roof that smoked has its own replay" {
  set_time_limit(2m)
  mounts = [mount(:left_reader, 65, 32, 0, 60), mount(:right_reader, 110, 30, 0, 60)]
  (inn, beekeeper) = (first_smoke(mounts, :inn), first_smoke(mounts, :beekeeper))
  tab = after_day(mounts)
  tab.click("Beekeeper, {beekeeper}")
  expect tab.texts(css(".blame"))
    == ["The beekeeper's thatch began to smoke at {beekeeper}, in light from the right reader."]
  tab.click("Inn, {inn}")
  expect tab.texts(css(".blame"))
    == ["The inn's thatch began to smoke at {inn}, in light from the left reader."]
}

test "a day with no smoke has no replay" {
  set_time_limit(2m)
  tab = after_day(solution(:monday))
  expect tab.is_visible("The town at 12:00. No thatch smoked all day.")
  expect not tab.is_visible("Replay")
}

test "the report and Adjust name the lens that focused the light, even once it's put away" {
  set_time_limit(2m)
  blame = "The beekeeper's thatch began to smoke at 09:28, in light from the right reader."
  tab = open_with([rig_of(:friday, through_a_pane())])
  tab.click("Fri")
  run_to_evening(tab)
  expect tab.texts(css(".blame")) == [blame]
  tab.click("Adjust at 09:28")
  expect tab.texts(css(".controls h3")) == ["Right reader"]
  expect tab.texts(css(".signs .for-beekeeper small")) == ["7.3 suns"]

  tab.click("Put away")
  tab.click("Report")
  expect tab.texts(css(".blame")) == [blame]
}

test "a lens across town isn't blamed, or selected by Adjust" {
  set_time_limit(2m)
  tab = open_with([rig_of(:friday, with_a_bystander())])
  tab.click("Fri")
  run_to_evening(tab)
  expect tab.texts(css(".blame"))
    == ["The beekeeper's thatch began to smoke at 08:30, in light from the right reader."]
  tab.click("Adjust at 08:30")
  expect tab.texts(css(".controls h3")) == ["Right reader"]
}
