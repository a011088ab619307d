// What a player does and sees, for the page tests to share. Positions are in the town's meters.
import json
import test_tabs { BrowserTab, TestColor, css, open_blank_tab, wait }
import ./lens { Mount }
import ./progress { Progress }
import ./rig { Rig }
import ./rigs { rig_of }
import ./week { Weekday }

// Opens the page for someone who built these rigs on an earlier visit.
pub fn open_with(rigs: [Rig]) -> BrowserTab { visit_with(open_blank_tab(), rigs) }

pub fn open_on_phone(width: Int, height: Int, rigs: [Rig]) -> BrowserTab {
  tab = open_blank_tab()
  tab.add_touch_screen()
  tab.resize(width, height)
  visit_with(tab, rigs)
}

fn visit_with(tab: BrowserTab, rigs: [Rig]) -> BrowserTab {
  var progress = Progress()
  for rig in rigs { progress.keep(rig) }

  tab.store(:local, "progress", json.encode(progress))
  tab.visit("/")
  tab.set_frame_rate(4)
  tab
}

// Opens a day with these lenses up, and waits for its figures.
pub fn open_day(weekday: Weekday, mounts: [Mount]) -> BrowserTab {
  tab = open_with([rig_of(weekday, mounts)])
  tab.click(weekday.label.first_bytes(3))
  settle()
  tab
}

// The figures may take this long to follow a change.
pub fn settle() { wait(3s) }

// The forecasts that are shown as current.
pub fn forecasts(tab: BrowserTab) -> List<Text> { tab.texts(css(".order:not(.stale) .forecast")) }

pub fn saved_by(tab: BrowserTab) -> Progress {
  json.decode<Progress>(tab.stored(:local, "progress") else panic("nothing is saved"))
}

pub fn save_from_other_tab(tab: BrowserTab, change: fn(edit Progress), is_heard: Bool = true) {
  var saved = saved_by(tab)
  change(edit saved)
  tab.store(:local, "progress", json.encode(saved), is_heard: is_heard)
}

pub fn on_canvas(tab: BrowserTab, x: F64, y: F64) -> (F64, F64) {
  scale = tab.bounding_box(css("#town")).width / 126.0
  ((x + 3.0) * scale, (60.0 - y) * scale)
}

pub fn color_at(tab: BrowserTab, x: F64, y: F64) -> TestColor {
  (across, down) = on_canvas(tab, x, y)
  tab.color_at(css("#town"), across, down)
}

pub fn point_at(tab: BrowserTab, x: F64, y: F64) {
  (across, down) = on_canvas(tab, x, y)
  tab.point_at(css("#town"), across, down)
}

pub fn drag(tab: BrowserTab, from: (F64, F64), to: (F64, F64)) {
  point_at(tab, from.0, from.1)
  tab.pointer_down()
  point_at(tab, to.0, to.1)
  tab.pointer_up()
}

pub fn scrolled(tab: BrowserTab) -> F64 { -tab.bounding_box(css("html")).y }

// The selector of all that can be touched just now.
pub fn uppermost(tab: BrowserTab) -> Text {
  if tab.count(css("dialog")) > 0 { "dialog" } else { "html" }
}

// A slow swipe from a point of the window, whatever is there. It goes by pixels, and not meters.
pub fn swipe(tab: BrowserTab, from: (F64, F64), by: (F64, F64)) {
  surface = uppermost(tab)
  box = tab.bounding_box(css(surface))
  tab.finger_down(css(surface), from.0 - box.x, from.1 - box.y)
  tab.finger_move(css(surface), from.0 + by.0 - box.x, from.1 + by.1 - box.y)
  tab.finger_up()
}

pub fn set_up(tab: BrowserTab, mounts: [Mount]) {
  for mount in mounts {
    tab.click(mount.lens.label)
    tab.type("Pole", "{mount.place}")
    tab.type("Height", "{mount.height}")
    tab.type("Tilt", "{mount.tilt}")
    tab.type("Curve", "{mount.curve}")
  }
}

pub fn run_to_evening(tab: BrowserTab) {
  tab.click("Run the day")
  tab.click("Skip to evening")
}

// The selected lens's pole, height, tilt and curve.
pub fn sliders(tab: BrowserTab) -> Text {
  ["Pole", "Height", "Tilt", "Curve"].map(label => tab.value(label)).join(" ")
}
