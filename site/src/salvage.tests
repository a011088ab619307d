import test_tabs { BrowserTab, css, open_blank_tab, open_tab, wait }
import ./player { sliders }

const damaged = "Your save was damaged, and what couldn't be used was dropped."

const monocle = `{"lens":"monocle","place":59,"height":24,"tilt":90,"curve":20}`
const wednesday = "\{\"weekday\":\"wednesday\",\"mounts\":[{monocle}]}"

const smoked_twice = `{"weekday":"tuesday","mounts":[{"lens":"smoked","place":20,"height":30},`
  + `{"lens":"smoked","place":90,"height":30}]}`

const bad_tuesday = save_of([smoked_twice, wednesday], [`"monday"`, `"tuesday"`], `"wednesday"`)

fn save_of(rigs: [Text], wins: [Text], last_opened: Str) -> Text {
  "\{\"rigs\":[{rigs.join(",")}],\"won\":[{wins.join(",")}],\"last_opened\":{last_opened}}"
}

fn open_saved(text: Str?) -> BrowserTab {
  tab = open_blank_tab()
  tab.store(:local, "progress", text)
  tab.visit("/")
  tab.set_frame_rate(4)
  tab
}

fn notices(tab: BrowserTab) -> List<Text> { tab.texts(css("[data-kind=warning]")) }
fn days_won(tab: BrowserTab) -> List<Text> { tab.texts(css("button:has(.won-mark)")) }

test "one bad rig costs no other rig and no win, and the page says which was lost" with test_tabs {
  set_time_limit(2m)
  tab = open_saved(bad_tuesday)
  expect days_won(tab) == ["Mon", "Tue"]
  expect tab.is_visible("One lens, two jobs") and sliders(tab) == "59 24 90 20"
  tab.type("Curve", "21")
  wait(1m)
  expect notices(tab) == ["{damaged} Tuesday's rig was lost."]

  tab.reload()
  expect sliders(tab) == "59 24 90 21" and days_won(tab) == ["Mon", "Tue"]
  expect notices(tab).is_empty() and tab.stored(:local, "progress.unread") == bad_tuesday
  tab.click(css("button", showing: "Tue"))
  expect tab.name_of(css("#town")).ends_with("under 0 lenses")
}

test "a win that names no weekday costs nothing else" with test_tabs {
  tab = open_saved(save_of([wednesday], [`"monday"`, `"someday"`, `"friday"`], `"wednesday"`))
  expect days_won(tab) == ["Mon", "Fri"]
  expect sliders(tab) == "59 24 90 20" and notices(tab) == [damaged]
}

test "text that's cut short gives a fresh week and a notice, and no save gives no notice"
    with test_tabs {
  is_saved = each(true, false)
  tab = open_saved(if is_saved { `{"rigs":[` } else { none })
  expect tab.is_visible("Bath and bread") and sliders(tab) == "42 25 -64 30"
  expect notices(tab) == if is_saved { [damaged] } else { [] }
}
