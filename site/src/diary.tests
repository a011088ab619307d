import json
import random
import test_tabs { BrowserTab, css, open_tab }
import ./lens { Mount }
import ./player { open_with, run_to_evening, sliders }
import ./progress { Progress }
import ./rigs { mount, rig_of, solution }
import ./week { Weekday }

with test_tabs

test "Undo goes back to the rig that won, though the same slider was moved before and after" {
  set_time_limit(2m)
  tab = open_with([rig_of(:monday, solution(:monday))])
  tab.type("Curve", "34")
  run_to_evening(tab)
  expect tab.is_visible("Everyone warm, and nothing scorched")
  tab.click("Back to the lenses")
  tab.type("Curve", "60")
  tab.click("Undo")
  expect sliders(tab) == "55 24 -64 34"
}

test "a lens that's put away can be brought back after any tab has looked at another day" {
  tab = open_tab("/")
  tab.type("Curve", "44")
  tab.click("Put away")
  onlooker = if each(true, false) { tab } else { open_tab("/") }
  onlooker.click("Tue")
  onlooker.click("Mon")
  tab.click("Undo")
  expect sliders(tab) == "42 25 -64 44"
}

// A plain model of one day's work: every version of its rig, and which of them is up.
data Drafts { versions: List<List<Mount>>, at: Int = 0, last_slider: Text? = none }

fn Drafts.mounts(self) -> List<Mount> { @versions[@at] }

// Moves or puts away the left reader. Moves of one slider make one version, until they're broken
// off.
fn Drafts.revise(edit self, reader: Mount?, slider: Text?) {
  var mounts = @mounts().filter(it => it.lens != :left_reader)
  if reader is some(moved) { mounts.insert(0, moved) }
  if slider is none or slider != @last_slider { @at += 1 }
  @versions.truncate(@at)
  @versions.push(mounts)
  @last_slider = slider
}

fn Drafts.go_to(edit self, version: Int) {
  if 0 <= version < @versions.size { (@at, @last_slider) = (version, none) }
}

type Step = curve | tilt | put_away_or_pick | undo | redo | run

fn take_step(tab: BrowserTab, step: Step, edit drafts: Drafts) {
  reader = drafts.mounts().first_where(it => it.lens == :left_reader)
  match step {
    :curve => if reader is some(up) {
      tab.type("Curve", "{up.curve + 1}")
      drafts.revise(Mount { ..up, curve: up.curve + 1 }, "Curve")
    }
    :tilt => if reader is some(up) {
      tab.type("Tilt", "{up.tilt + 1}")
      drafts.revise(Mount { ..up, tilt: up.tilt + 1 }, "Tilt")
    }
    :put_away_or_pick => if reader is none {
      tab.click("Left reader")
      drafts.revise(mount(:left_reader, 60, 30, -64, 30), none)
    } else {
      tab.click("Put away")
      drafts.revise(none, none)
    }
    :undo => {
      tab.press("ctrl+z")
      drafts.go_to(drafts.at - 1)
    }
    :redo => {
      tab.press("ctrl+shift+z")
      drafts.go_to(drafts.at + 1)
    }
    :run => {
      tab.click("Run the day")
      tab.click("Stop")
      drafts.last_slider = none
    }
  }
}

fn saved_by(tab: BrowserTab) -> Progress {
  json.decode<Progress>(tab.stored(:local, "progress") else panic("nothing is saved"))
}

// Each step runs in Chromium, so this draws a few long sessions itself, and not hundreds.
test "whatever a player does, what's saved and what can be undone agree with a plain model" {
  set_time_limit(4m)
  var rng = random.new(each(0..4))
  readers = [mount(:left_reader, 20, 30, 0, 30), mount(:right_reader, 100, 30, 0, 30)]
  tab = open_with([rig_of(:monday, readers)])
  var drafts = Drafts { versions: [readers] }
  for _ in 0..100 {
    take_step(tab, Step.all[rng.below(Step.all.size)], edit drafts)
    expect saved_by(tab).rig_for(:monday).mounts.sorted_by(it => Int(it.lens)) == drafts.mounts()
    expect tab.is_enabled("Undo") == (drafts.at > 0)
    expect tab.is_enabled("Redo") == (drafts.at < drafts.versions.size - 1)
  }

  // Every version can still be reached.
  while drafts.at > 0 {
    take_step(tab, :undo, edit drafts)
    expect saved_by(tab).rig_for(:monday).mounts.sorted_by(it => Int(it.lens)) == drafts.mounts()
  }
}
