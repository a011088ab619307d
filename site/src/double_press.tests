// A double click or tap whose first half closes something, and uncovers the page for its second.
import test_tabs { BrowserTab, css, wait }
import ./player { open_with, run_to_evening, sliders, swipe, uppermost }
import ./rigs { mount, rig_of }

with test_tabs

test "a double click on Adjust holds the sun at the smoke's time" {
  set_time_limit(2m)
  tab = open_with([rig_of(:friday, [mount(:left_reader, 50, 28, 0, 40)])])
  tab.resize(1024, 600)
  tab.click("Fri")
  run_to_evening(tab)
  tab.double_click("Adjust at 09:26")
  expect tab.count(css("dialog")) == 0 and tab.texts(css("time")) == ["09:26"]
  expect tab.texts(css(".controls h3")) == ["Left reader"] and sliders(tab) == "50 28 0 40"
}

// It goes by the button's place, since an open menu's own button is under a veil.
fn press(tab: BrowserTab, button: Str, count: Int, is_finger: Bool) {
  if tab.count(css("dialog")) > 0 { tab.hover(button) }
  (box, surface) = (tab.bounding_box(button), css(uppermost(tab)))
  (x, y) = (box.x + box.width / 2.0, box.y + box.height / 2.0)
  if is_finger {
    for i in 0..count { swipe(tab, (x + 3.0 * F64(i), y), (0.0, 0.0)) }
    return
  }

  corner = tab.bounding_box(surface)
  tab.point_at(surface, x - corner.x, y - corner.y)
  if count == 2 { return tab.double_click(surface) }
  tab.pointer_down()
  tab.pointer_up()
}

// The save, and all that a stray press could move, select, open or focus.
fn outcome(tab: BrowserTab) -> List<Text> {
  save = tab.stored(:local, "progress") else panic("nothing is saved")
  opened = tab.count(css("dialog, [role=menu], details[open]"))
  focus = tab.count(css("#town:focus, input:focus, .controls:focus"))
  [save, "{opened} open", "{focus} focused"]
    + tab.texts(css("time, .controls h3, .reading, .toast"))
}

test "in any window, a double press on a button that closes something does just what one does" {
  set_time_limit(4m)
  (width, height) = each((1024, 600), (1280, 800), (390, 844), (844, 390))
  is_finger = each(false, true)

  // On an upright phone, the right reader is under "Back to the lenses".
  friday = [mount(:left_reader, 50, 28, 0, 40), mount(:right_reader, 27, 23, 0, 0)]
  tab = open_with([rig_of(:friday, friday), rig_of(:thursday, [mount(:monocle, 90, 46, 0, 0)])])
  tab.resize(width, height)
  tab.click("Fri")
  run_to_evening(tab)
  tab.click("Back to the lenses")

  // After the first time, each of these has the same outcome again.
  for (opener, closer) in [
    ("Report", "Back to the lenses"), ("Report", "Adjust at 09:26"), ("How to play", "Close"),
    ("Borrow from", "Thursday"), ("Borrow from", "Borrow from"),
  ] {
    var once = List<Text>()
    for presses in [1, 1, 2] {
      wait(1s)
      tab.click(opener)
      wait(1s)
      press(tab, closer, presses, is_finger)
      if presses == 1 { once = outcome(tab) }
    }

    expect (closer, outcome(tab)) == (closer, once)
  }
}

test "a double click on a menu's button leaves the menu open" {
  tab = open_with([])
  tab.double_click("Borrow from")
  expect tab.count(css("[role=menu]")) == 1
}

test "a later press in the same place counts, and so does a quick one elsewhere" {
  set_time_limit(2m)
  tab = open_with([rig_of(:friday, [mount(:left_reader, 50, 28, 0, 40)])])
  tab.resize(1024, 600)
  tab.click("Fri")
  run_to_evening(tab)
  tab.click("Adjust at 09:26")
  if each(true, false) {
    wait(600ms)
    tab.pointer_down()
    tab.pointer_up()
    expect tab.texts(css("time")) == ["07:40"]
  } else {
    tab.click("Time of day")
    expect tab.texts(css("time")) == ["12:00"]
  }
}
