import test_tabs { BrowserTab, css, open_tab }
import ../beam { Beam }
import ../player { open_day, point_at, run_to_evening, settle }
import ../rigs { mount, rig_of, solution, through_a_pane }

with test_tabs

fn row_of(tab: BrowserTab, building: Building) -> Text {
  tab.texts(css(".sweep tbody tr"))[Int(building)]
}

fn held_at(tab: BrowserTab) -> Text { tab.texts(css("time"))[0] }

// Clicks a row's plot, away from its name.
fn click_plot(tab: BrowserTab, building: Building) {
  row = css(".sweep tbody tr", showing: building.label)
  tab.point_at(row, 150.0, 8.0)
  tab.pointer_down()
  tab.pointer_up()
}

fn with_right_reader() -> BrowserTab {
  tab = open_day(:monday, solution(:monday))
  tab.click("Right reader")
  settle()
  tab
}

test "a row gives its warmth and its strongest tick, and choosing it only moves the sun" {
  set_time_limit(2m)
  tab = with_right_reader()
  saved = tab.stored(:local, "progress")
  expect tab.texts(css(".sweep h3")) == ["Right reader's beam"]
  expect row_of(tab, :barn) == "Barn"
  expect row_of(tab, :inn) == "Inn 1,705 13:42"
  expect row_of(tab, :bakery) == "Bakery 1,941 11:52"

  click_plot(tab, :barn)
  expect held_at(tab) == "07:00"
  click_plot(tab, :inn)
  expect held_at(tab) == "13:42"
  tab.press_in(css(".sweep button", showing: "Bakery"), each("enter", "space"))
  expect held_at(tab) == "11:52"

  expect tab.texts(css(".forecast")) == ["567", "1,458"] and tab.count(css(".stale")) == 0
  expect tab.stored(:local, "progress") == saved and tab.is_disabled("Undo")
}

test "each row draws its own light on one scale, with the thatch, the hours and the sun marked" {
  set_time_limit(2m)
  rows = Beam(rig_of(:monday, solution(:monday)), :right_reader).rows
  top = rows.flat_map(row => row.energy).max() else 0
  tab = with_right_reader()
  tab.type("Time of day", "900")
  for row in rows {
    plot = ".sweep .for-{row.building.name}"
    drawn = List.filled_by(420, i => "{301 + 2 * i},{-row.energy[i]}").join(" ")
    expect tab.attribute(css(plot), "viewBox") == "300 {-top} 840 {top}"
    expect tab.attribute(css("{plot} polygon"), "points") == "300,0 {drawn} 1140,0"
    expect tab.attribute(css("{plot} line"), "x1") == "900"
  }

  expect tab.texts(css(".sweep button:has(.thatched)"))
    == ["Barn", "Cobbler", "Weaver", "Inn", "Beekeeper"]
  expect tab.count(css(".sweep tbody rect")) == 2
  for (name, from, length) in [("bathhouse", "390", "60"), ("bakery", "660", "120")] {
    band = css(".sweep .for-{name} rect")
    expect tab.attribute(band, "x") == from and tab.attribute(band, "width") == length
  }
}

test "a lens that's worth nothing can still have light, and no chart passes for another lens's" {
  set_time_limit(2m)
  tab = open_day(:friday, through_a_pane())
  expect tab.texts(css(".forecast")) == ["284", "922", "264"]
  tab.click("Right reader")
  settle()
  expect tab.texts(css(".worth b")) == ["0", "-100", "+12"]
  expect row_of(tab, :beekeeper) == "Beekeeper 720 09:36"

  tab.click("Monocle")
  expect row_of(tab, :beekeeper) == "Beekeeper" and tab.count(css(".sweep polygon")) == 0
  settle()
  expect tab.texts(css(".worth b")) == ["0", "0", "0"]
  expect row_of(tab, :beekeeper) == "Beekeeper 1,715 09:36"
}

test "the chart is marked as out of date until it has followed a change, and stays with its day" {
  set_time_limit(2m)
  tab = with_right_reader()
  out_of_date = css(".sweep .progress", text: "Out of date")
  tab.type("Curve", "50")
  expect tab.is_visible(out_of_date)
  settle()
  expect not tab.is_visible(out_of_date) and row_of(tab, :inn) != "Inn 1,705 13:42"
  tab.click("Undo")
  expect tab.is_visible(out_of_date)
  settle()
  expect not tab.is_visible(out_of_date) and row_of(tab, :inn) == "Inn 1,705 13:42"

  tab.click("Tue")
  tab.click("Right reader")
  expect row_of(tab, :inn) == "Inn" and tab.is_visible("Working…")
}

test "there's no chart while a day runs, or with no mounted lens selected" {
  set_time_limit(2m)
  tab = open_tab("/")
  chart = css(".sweep table")
  expect tab.is_visible(chart)
  tab.click("Run the day")
  expect not tab.is_visible(chart)
  tab.click("Stop")
  expect tab.is_visible(chart)
  tab.click("Put away")
  settle()
  expect not tab.is_visible(chart)
}

fn fits_in_window(tab: BrowserTab, selector: Str) -> Bool {
  tab.bounding_boxes(css(selector)).all(box => box.y >= 0.0 and box.y + box.height <= 800.0)
}

test "at 1280 by 800, all of Saturday is in sight during a drag, even under a list of smoke" {
  set_time_limit(2m)
  tab = open_day(:saturday, [mount(:left_reader, 25, 30, 0, 50), mount(:monocle, 85, 30, 0, 30)])
  run_to_evening(tab)
  tab.click("Back to the lenses")
  point_at(tab, 25.0, 30.0)
  tab.pointer_down()
  point_at(tab, 10.0, 40.0)
  settle()
  expect tab.count(css(".thatch .danger")) == 4
  expect fits_in_window(tab, "#town, .order, .run .primary, .bench, .sweep")
  expect not tab.bounding_boxes(css(".order")).any(it => it.overlaps(tab.bounding_box(css(".run"))))
}

test "on a phone nothing is cut off, and Run the day keeps its place as the aids come and go" {
  set_time_limit(2m)
  tab = open_day(:saturday, solution(:saturday))
  tab.resize(each(360, 390), 800)
  run_to_evening(tab)
  tab.click("Back to the lenses")
  tab.click("West half-moon")
  settle()
  expect not tab.overflows_horizontally(css("html, .order, .sweep, .sweep div:has(> table)"))

  tab.hover("Run the day")
  before = tab.bounding_box(css(".run"))
  tab.click("Run the day")
  expect tab.bounding_box(css(".run")) == before
}
