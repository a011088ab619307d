// Playing with a finger, which also has to scroll the page.
import test_tabs { BrowserTab, css, wait }
import ./player {
  forecasts, on_canvas, open_on_phone, saved_by, scrolled, settle, sliders, swipe, uppermost,
}
import ./rigs { mount, rig_of, solution }

with test_tabs

fn monday_on_phone() -> BrowserTab {
  open_on_phone(390, 844, [rig_of(:monday, solution(:monday))])
}

// The point of the window that's this many pixels from the left end of a slider's track.
fn on_track(tab: BrowserTab, slider: Str, along: F64) -> (F64, F64) {
  track = tab.bounding_box(slider)
  (track.x + along, track.y + track.height / 2.0)
}

test "a swipe that begins on a slider scrolls the page, and sets nothing" {
  set_time_limit(2m)
  slider = each("Tilt", "Curve", "Height", "Pole", "Time of day")
  tab = monday_on_phone()
  along = min(276.0, tab.bounding_box(slider).width - 20.0)
  swipe(tab, on_track(tab, slider, along), (0.0, -260.0))
  settle()
  expect scrolled(tab) > 200.0
  expect sliders(tab) == "55 24 -64 35" and tab.value("Time of day") == "420"
  expect saved_by(tab).rig_for(:monday).mounts == solution(:monday)
  expect forecasts(tab) == ["567", "1,458"] and tab.is_disabled("Undo")
  expect tab.texts(css("time")) == ["07:00"]
}

test "a finger slides and taps a slider, and a swipe in between leaves Redo as it was" {
  set_time_limit(2m)
  tab = monday_on_phone()
  track = tab.bounding_box("Tilt")
  thumb = 8.0 + (track.width - 16.0) * 26.0 / 180.0
  swipe(tab, on_track(tab, "Tilt", thumb), (track.width - thumb, 0.0))
  expect sliders(tab) == "55 24 90 35"
  tab.tap("Undo")
  expect sliders(tab) == "55 24 -64 35" and tab.is_disabled("Undo")

  swipe(tab, on_track(tab, "Curve", 276.0), (0.0, -260.0))
  tab.tap("Redo")
  expect sliders(tab) == "55 24 90 35"
  tab.tap("Tilt")
  expect sliders(tab) == "55 24 0 35" and saved_by(tab).rig_for(:monday).mounts[0].tilt == 0
}

// All that scrolling has to leave as it was.
fn kept(tab: BrowserTab) -> List<Text> {
  steps = "Undo {tab.is_enabled("Undo")}, Redo {tab.is_enabled("Redo")}"
  save = tab.stored(:local, "progress") else panic("nothing is saved")
  [save, steps, sliders(tab), tab.value("Time of day")] + tab.texts(css("time, .reading"))
}

test "no swipe up or down changes anything, whichever control it begins on" {
  set_time_limit(4m)
  (width, height) = each((390, 844), (844, 390))
  tab = open_on_phone(width, height, [rig_of(:monday, solution(:monday))])
  for tilt in ["-60", "-50"] {
    tab.type("Tilt", tilt)
    tab.type("Curve", "40")
  }

  tab.click("Undo")
  settle()
  before = kept(tab)
  inputs = css("input")
  for (controls, slant) in [
    (css("#town, input, button, summary"), 0.0),
    (inputs, 0.9),
    (inputs, 1.0),
  ] {
    for i in 0..tab.bounding_boxes(controls).size {
      // The wheel brings the control low in the window, clear of the town.
      tab.scroll_by(css("html"), 0.0, tab.bounding_boxes(controls)[i].y - 0.6 * F64(height))
      (box, top) = (tab.bounding_boxes(controls)[i], scrolled(tab))
      (x, y) = ((box.x + 0.8 * box.width).round(), (box.y + min(box.height / 2.0, 25.0)).round())
      down = if top > 0.0 { min(F64(height - 1) - y, 64.0) } else { -min(y, 64.0) }
      swipe(tab, (x, y), (-slant * down.abs(), down))
      expect (i, kept(tab)) == (i, before)

      // On a slider, the browser doesn't scroll for a swipe that goes just as far across as down.
      expect slant == 1.0 or scrolled(tab) != top
    }
  }
}

test "a swipe that sets off sideways, and then scrolls, sets nothing" {
  tab = monday_on_phone()
  before = kept(tab)
  tab.finger_down("Tilt", 276.0, 8.0)
  tab.finger_move("Tilt", 285.0, 8.0)
  tab.finger_move("Tilt", 285.0, -200.0)
  tab.finger_up()
  expect scrolled(tab) > 100.0 and kept(tab) == before
}

test "a second finger that lands on a slider while the page scrolls sets nothing" {
  tab = monday_on_phone()
  before = kept(tab)
  tab.finger_down(css(".drawer"), 20.0, 20.0)
  tab.finger_move(css(".drawer"), 20.0, -40.0)
  tab.finger_down("Tilt", 276.0, 8.0, finger: 2)
  tab.finger_up(finger: 2)
  tab.finger_up()
  expect scrolled(tab) > 0.0 and kept(tab) == before
}

test "a slider follows a sliding finger before it's lifted, and the keys after a swipe" {
  tab = monday_on_phone()
  width = tab.bounding_box("Time of day").width
  tab.finger_down("Time of day", 20.0, 8.0)
  tab.finger_move("Time of day", width / 2.0, 14.0)
  expect tab.texts(css("time")) == ["12:00"]
  tab.finger_up()

  swipe(tab, on_track(tab, "Time of day", 20.0), (0.0, -100.0))
  tab.press_in("Time of day", "right")
  expect tab.texts(css("time")) == ["12:02"]
}

// Swipes in the middle of the window until all of the target is in it.
fn swipe_to(tab: BrowserTab, target: Str, width: Int, height: Int) {
  for _ in 0..20 {
    box = tab.bounding_box(target)
    if box.y >= 0.0 and box.y + box.height <= F64(height) { return }
    swipe(
      tab,
      (0.7 * F64(width), 0.5 * F64(height)),
      (0.0, if box.y < 0.0 { 150.0 } else { -150.0 }),
    )
  }

  panic("no swipe reaches the target")
}

test "on a phone that's held sideways, swipes reach the controls before, in and after a run" {
  set_time_limit(3m)
  (width, height, skips) =
    each((844, 390, true), (844, 340, true), (667, 331, true), (844, 390, false))
  tab = open_on_phone(width, height, [])
  swipe_to(tab, "Run the day", width, height)
  tab.tap("Run the day")
  town = tab.bounding_box(css("#town"))
  expect town.y <= 1.0 and town.y + town.height >= F64(height) - 1.0
  if skips {
    swipe_to(tab, "Skip to evening", width, height)
    tab.tap("Skip to evening")
  } else {
    wait(20s)
  }

  tab.tap("Back to the lenses")
  for target in ["Curve", "Pole", "Run the day", "Mon"] { swipe_to(tab, target, width, height) }
  expect sliders(tab) == "42 25 -64 30"
}

// The point of the window that shows a point of the town.
fn in_window(tab: BrowserTab, x: F64, y: F64) -> (F64, F64) {
  (town, (across, down)) = (tab.bounding_box(css("#town")), on_canvas(tab, x, y))
  (town.x + across, town.y + down)
}

test "a finger drags a lens straight up, and doesn't scroll" {
  tab = open_on_phone(844, 390, [])
  (from, to) = (in_window(tab, 42.0, 25.0), in_window(tab, 42.0, 40.0))
  swipe(tab, from, (0.0, to.1 - from.1))
  expect sliders(tab) == "42 40 -64 30" and scrolled(tab) == 0.0
}

test "a lens, a handle or the knob follows a finger either way, on a page that could scroll" {
  set_time_limit(2m)
  (part, to, expected) = each(
    ((60.0, 34.0), (60.0, 24.0), "60 24 0 30"),
    ((60.0, 34.0), (50.0, 44.0), "50 44 0 30"),
    ((71.6, 34.0), (71.6, 22.4), "60 34 45 30"),
    ((71.6, 34.0), (71.6, 45.6), "60 34 -45 30"),
    ((60.0, 41.5), (60.0, 48.0), "60 34 0 100"),
  )
  tab = open_on_phone(844, 390, [rig_of(:monday, [mount(:left_reader, 60, 34, 0, 30)])])
  swipe(tab, in_window(tab, 20.0, 40.0), (0.0, -100.0))
  (top, from, end) = (scrolled(tab), in_window(tab, part.0, part.1), in_window(tab, to.0, to.1))
  swipe(tab, from, (end.0 - from.0, end.1 - from.1))
  expect sliders(tab) == expected and top > 0.0 and scrolled(tab) == top
}

test "while one finger holds a lens, another doesn't scroll the page from under it" {
  tab = monday_on_phone()
  (from, to) = (on_canvas(tab, 55.0, 24.0), on_canvas(tab, 55.0, 44.0))
  tab.finger_down(css("#town"), from.0, from.1)
  tab.finger_down(css(".drawer"), 20.0, 60.0, finger: 2)
  tab.finger_move(css(".drawer"), 20.0, -60.0, finger: 2)
  tab.finger_up(finger: 2)
  tab.finger_move(css("#town"), to.0, to.1)
  tab.finger_up()
  expect sliders(tab) == "55 44 -64 35" and scrolled(tab) == 0.0
}

// Swipes from the corners of a 44 px square, by turns, to one end and then the other. It returns
// the number of each control that was never all in the window and clear of the town.
fn never_seen(tab: BrowserTab, height: Int) -> List<Int> {
  surface = uppermost(tab)
  (controls, whole) = (css("{surface} :is(input, button, summary)"), tab.bounding_box(css(surface)))
  var is_seen = tab.bounding_boxes(controls).map(_ => false)
  var corner = 0
  for way in [-1.0, 1.0] {
    loop {
      (boxes, town) = (tab.bounding_boxes(controls), tab.bounding_box(css(".scene")))
      is_pinned = town.y == 0.0 and surface == "html"
      for i, box in boxes {
        is_covered = is_pinned and box.overlaps(town) and box.y + box.height > town.height
        if box.y >= 0.0 and box.y + box.height <= F64(height) and not is_covered {
          is_seen[i] = true
        }
      }

      // A swipe is short enough not to pass over a control.
      down = way * 0.45 * (F64(height) - if is_pinned { town.height } else { 40.0 })
      corner += 1
      x = whole.x + whole.width - F64(26 + 44 * (corner % 2))
      swipe(tab, (x, F64(height / 2 - 22 + 44 * (corner / 2 % 2))), (0.0, down))
      if tab.bounding_boxes(controls) == boxes { break }
    }
  }

  List.filled_by(is_seen.size, i => i).filter(i => not is_seen[i])
}

test "in a window of any shape, at any stage, swipes bring every control into sight" {
  set_time_limit(4m)
  (width, height) = each((667, 331), (1100, 420), (360, 640), (500, 510))
  tab = open_on_phone(width, height, [rig_of(:saturday, solution(:saturday))])
  tab.click("Sat")
  for step in ["Run the day", "Skip to evening", "Back to the lenses", "How to play"] {
    tab.tap(step)
    expect (step, never_seen(tab, height)) == (step, [])
  }

  expect saved_by(tab).rig_for(:saturday).mounts == solution(:saturday)
}
