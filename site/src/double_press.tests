// A double click or tap whose first half closes something, and uncovers the page for its second.
import test_tabs { BrowserTab, css, wait }
import ./player { open_with, run_to_evening, sliders, swipe }
import ./rigs { mount, rig_of }

with test_tabs

test "a double click on Adjust holds the sun at the smoke's time" {
  set_time_limit(2m)
  tab = open_with([rig_of(:friday, [mount(:left_reader, 50, 28, 0, 40)])])
  tab.resize(1024, 600)
  tab.click("Fri")
  run_to_evening(tab)
  tab.double_click("Adjust at 09:26")
  expect tab.count(css("dialog")) == 0 and tab.texts(css("time")) == ["09:26"]
  expect tab.texts(css(".controls h3")) == ["Left reader"] and sliders(tab) == "50 28 0 40"
}

fn double_press(tab: BrowserTab, target: Str, is_finger: Bool) {
  if not is_finger { return tab.double_click(target) }
  tab.hover(target)
  box = tab.bounding_box(target)
  for slip in [0.0, 3.0] {
    swipe(tab, (box.x + box.width / 2.0 + slip, box.y + box.height / 2.0), (0.0, 0.0))
  }
}

// The save, and all that a stray press could move, select, open or focus.
fn outcome(tab: BrowserTab) -> List<Text> {
  save = tab.stored(:local, "progress") else panic("nothing is saved")
  opened = tab.count(css("dialog, [role=menu], details[open]"))
  focus = tab.count(css("#town:focus, input:focus, .controls:focus"))
  [save, "{opened} open", "{focus} focused"]
    + tab.texts(css("time, .controls h3, .reading, .toast"))
}

test "in any window, a double press on a button that closes something does just what one does" {
  set_time_limit(4m)
  (width, height) = each((1024, 600), (1280, 800), (390, 844), (844, 390))
  is_finger = each(false, true)

  // On an upright phone, the right reader is under "Back to the lenses".
  friday = [mount(:left_reader, 50, 28, 0, 40), mount(:right_reader, 27, 23, 0, 0)]
  tab = open_with([rig_of(:friday, friday), rig_of(:thursday, [mount(:monocle, 90, 46, 0, 0)])])
  tab.resize(width, height)
  tab.click("Fri")
  run_to_evening(tab)
  tab.click("Back to the lenses")

  // After the first time, each of these has the same outcome again.
  for (opener, closer) in [
    ("Report", "Back to the lenses"), ("Report", "Adjust at 09:26"), ("How to play", "Close"),
    ("Borrow from", "Thursday"), ("Borrow from", "Borrow from"),
  ] {
    var once = List<Text>()
    for presses in [1, 1, 2] {
      wait(1s)
      tab.click(opener)
      wait(1s)
      if presses == 2 {
        double_press(tab, closer, is_finger)
        expect (closer, outcome(tab)) == (closer, once)
      } else {
        tab.click(closer)
        once = outcome(tab)
      }
    }
  }
}
