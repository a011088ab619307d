import test_tabs { css, open_tab, role, wait }
import ../heat { Reading }
import ../player { run_to_evening, set_up }
import ../rigs { scorcher, solution, whole_day }
import ../town { Building }

with test_tabs

const stale = "The last run is from before your last change."

test "the report opens by itself at sunset, and can be read again" {
  set_time_limit(2m)
  tab = open_tab("/")
  tab.set_frame_rate(4)
  tab.click("Run the day")
  wait(14s)
  expect not tab.is_visible(css("dialog"))
  wait(2s)
  expect tab.texts(css("dialog h2")) == ["No smoke, but 2 orders unmet"]
  tab.press("escape")
  expect not tab.is_visible(css("dialog")) and not tab.is_visible(stale)

  set_up(tab, solution(:monday))
  expect tab.is_visible(stale)
  tab.click("Report")
  expect tab.texts(css("dialog .standing")) == ["Too cold", "Too cold"]
}

// The points of a building's chart, worked out from the readings.
fn expected_points(readings: [Reading], building: Building) -> Text {
  points = List.filled_by(84, i => {
    energy = readings[5 * i..5 * i + 5].sum(reading => reading.energy[Int(building)])
    "{305 + 10 * i},{-(energy / 1000)}"
  })

  points.join(" ")
}

test "every building's chart, total and thatch peak are its own" {
  set_time_limit(2m)
  (readings, bare) = (whole_day(:monday, scorcher()).readings, whole_day(:monday, []).readings)
  tab = open_tab("/")
  set_up(tab, scorcher())
  run_to_evening(tab)

  // Every chart is scaled to the tallest figure, which is the bakery's at noon.
  top = readings[210..215].sum(reading => reading.energy_of(:bakery)) / 1000
  for name in ["bakery", "barn"] {
    expect tab.attribute(css(".chart.for-{name} svg"), "viewBox") == "300 {-top} 840 {top}"
  }

  var totals = List<Text>(), peaks = List<Text>()
  for building in Building.all {
    chart = ".chart.for-{building.name}"
    expect tab.attribute(css("{chart} polygon"), "points")
      == "300,0 {expected_points(readings, building)} 1140,0"
    expect tab.attribute(css("{chart} polyline"), "points") == expected_points(bare, building)
    totals.push((readings.sum(reading => reading.energy[Int(building)]) / 1000).with_commas())
    peak = readings.flat_map(reading => reading.thatch[building.east..building.west()]).max() else 0
    if peak > 0 { peaks.push("{(F64(peak / 1200) / 10.0).to_fixed(1)} suns") }
  }

  expect tab.texts(css("tbody b")) == Building.all.map(building => "{building.label}")
  expect tab.texts(css(".total")) == totals
  expect tab.texts(css(".peak")) == peaks
  expect tab.attribute(css(".chart.for-bakery rect"), "x") == "660"
  expect tab.attribute(css(".chart.for-bakery rect"), "width") == "120"
  expect tab.count(css(".chart rect")) == 2
}
