import random
import test_tabs { BrowserTab, css, open_tab, role }
import ./lens { Mount }
import ./player { open_with, run_to_evening, save_from_other_tab, saved_by, sliders }
import ./rigs { mount, rig_of, solution, whole_day }
import ./week { Weekday }

with test_tabs

test "Undo goes back to the rig that won, though the same slider was moved before and after" {
  set_time_limit(2m)
  tab = open_with([rig_of(:monday, solution(:monday))])
  tab.type("Curve", "34")
  run_to_evening(tab)
  expect tab.is_visible("Everyone warm, and nothing scorched")
  tab.click("Back to the lenses")
  tab.type("Curve", "60")
  tab.click("Undo")
  expect sliders(tab) == "55 24 -64 34"
}

test "a lens that's put away can be brought back after any tab has looked at another day" {
  tab = open_tab("/")
  tab.type("Curve", "44")
  tab.click("Put away")
  onlooker = if each(true, false) { tab } else { open_tab("/") }
  onlooker.click("Tue")
  onlooker.click("Mon")
  tab.click("Undo")
  expect sliders(tab) == "42 25 -64 44"
}

test "Undo goes back to the rig as it was left for another day" {
  tab = open_tab("/")
  tab.type("Curve", "44")
  tab.click("Tue")
  tab.click("Mon")
  tab.type("Curve", "60")
  tab.click("Undo")
  expect sliders(tab) == "42 25 -64 44"
}

test "a tab that hasn't yet heard of another's lens doesn't take it down" {
  tab = open_with([rig_of(:monday, solution(:monday)[..1])])
  save_from_other_tab(tab, it => it.keep(rig_of(:monday, solution(:monday))), is_heard: false)
  tab.type("Curve", "40")
  expect saved_by(tab).rig_for(:monday).mounts
    == [mount(:left_reader, 55, 24, -64, 40), mount(:right_reader, 77, 24, 0, 35)]
}

// A tab with Monday open, which hasn't heard that another has built and won Wednesday.
fn behind_the_times() -> BrowserTab {
  tab = open_with([rig_of(:monday, solution(:monday))])
  day = whole_day(:wednesday, solution(:wednesday))
  save_from_other_tab(tab, it => it.keep(day.rig), is_heard: false)
  save_from_other_tab(tab, it => it.record(day), is_heard: false)
  tab
}

test "finishing a day keeps a rig and a win that this tab hasn't heard of" {
  set_time_limit(2m)
  tab = behind_the_times()
  run_to_evening(tab)
  expect saved_by(tab).won == [:wednesday, :monday]
  expect saved_by(tab).rig_for(:wednesday).mounts == solution(:wednesday)
}

test "turning to another day keeps a rig and a win that this tab hasn't heard of" {
  tab = behind_the_times()
  tab.click("Tue")
  expect saved_by(tab).won == [:wednesday] and saved_by(tab).last_opened == :tuesday
  expect saved_by(tab).rig_for(:wednesday).mounts == solution(:wednesday)
}

// A plain model of one day's work: every version of its rig, and which of them is up.
data Drafts { versions: List<List<Mount>>, at: Int = 0, last_slider: Text? = none }

fn Drafts.mounts(self) -> List<Mount> { @versions[@at] }

// Moves or puts away the left reader. Moves of one slider make one version, until they're broken
// off.
fn Drafts.revise(edit self, reader: Mount?, slider: Text?) {
  var mounts = @mounts().filter(it => it.lens != :left_reader)
  if reader is some(moved) { mounts.insert(0, moved) }
  if slider is none or slider != @last_slider { @at += 1 }
  @versions.truncate(@at)
  @versions.push(mounts)
  @last_slider = slider
}

// The readers never get in each other's way here, so all that are lent come.
fn Drafts.borrow(edit self, lent: [Mount]) {
  others = @mounts().filter(own => lent.all(it => it.lens != own.lens))
  mounts = (others + lent).sorted_by(it => Int(it.lens))
  if mounts == @mounts() { return }
  (@at, @last_slider) = (@at + 1, none)
  @versions.truncate(@at)
  @versions.push(mounts)
}

fn Drafts.step_by(edit self, count: Int) {
  if 0 <= @at + count < @versions.size { (@at, @last_slider) = (@at + count, none) }
}

// Monday's and Tuesday's work, and the first sentence of the notice that's showing.
data Model { days: List<Drafts>, weekday: Weekday = :monday, notice: Text? = none }

fn Model.other_day(self) -> Weekday {
  if @weekday == :monday { :tuesday } else { :monday }
}

// The odds let a slider often be moved twice running, and let versions pile up.
table Step                   | odds: Int {
  curve                      | 8
  tilt                       | 2
  put_away_or_pick           | 2
  borrow                     | 5
  close_notice               | 2
  undo                       | 4
  redo                       | 2
  run                        | 3
  turn                       | 2
  other_tab_turns            | 1
  other_tab_builds_here      | 1
  other_tab_builds_elsewhere | 1
  other_tab_builds_unheard   | 1
}

const changes: List<Step> = [:curve, :put_away_or_pick, :borrow, :undo, :redo]

// Takes a step both on the page and in the model.
fn Model.play(edit self, tab: BrowserTab, step: Step) {
  open = Int(@weekday)
  before = (@weekday, @days[open].mounts())
  reader = @days[open].mounts().first_where(it => it.lens == :left_reader)
  match (step, reader) {
    (:curve | :tilt | :put_away_or_pick, none) => {
      tab.click("Left reader")
      @days[open].revise(mount(:left_reader, 60, 30, -64, 30), none)
    }
    (:curve, some(up)) => {
      tab.type("Curve", "{up.curve + 1}")
      @days[open].revise(Mount { ..up, curve: up.curve + 1 }, "Curve")
    }
    (:tilt, some(up)) => {
      tab.type("Tilt", "{up.tilt + 1}")
      @days[open].revise(Mount { ..up, tilt: up.tilt + 1 }, "Tilt")
    }
    (:put_away_or_pick, some(_)) => {
      tab.click("Put away")
      @days[open].revise(none, none)
    }
    (:borrow, _) => {
      tab.click("Borrow from")
      tab.click(role(:menuitem, @other_day().label))
      lent = @days[Int(@other_day())].mounts()
      @days[open].borrow(lent)
      opening = if @days[open].mounts() == before.1 {
        "Nothing changed by borrowing"
      } else {
        "Borrowed"
      }

      @notice = "{opening} from {@other_day().label}"
      return
    }
    (:close_notice, _) => if @notice.take() is not none { tab.click("Dismiss") }
    (:undo, _) => {
      tab.press("ctrl+z")
      @days[open].step_by(-1)
    }
    (:redo, _) => {
      tab.press("ctrl+shift+z")
      @days[open].step_by(1)
    }
    (:run, _) => {
      tab.click("Run the day")
      tab.click("Stop")
      @days[open].last_slider = none
    }
    (:turn, _) => {
      @days[open].last_slider = none
      @weekday = @other_day()
      tab.click(@weekday.label.first_bytes(3))
    }
    (:other_tab_turns, _) => save_from_other_tab(tab, it => it.last_opened = :friday)
    (:other_tab_builds_here, _) => @build_in_other_tab(tab, @weekday)
    (:other_tab_builds_elsewhere, _) => @build_in_other_tab(tab, @other_day())
    (:other_tab_builds_unheard, _) => @build_in_other_tab(tab, @weekday, is_heard: false)
  }

  // A notice lasts only while the same day is open, with the same rig.
  if (@weekday, @days[open].mounts()) != before { @notice = none }
}

// Another tab tilts the right reader, after which there's nothing that this one may undo.
fn Model.build_in_other_tab(edit self, tab: BrowserTab, weekday: Weekday, is_heard: Bool = true) {
  mounts = @days[Int(weekday)].mounts()
    .map(it => if it.lens == :right_reader { Mount { ..it, tilt: it.tilt + 1 } } else { it })
  save_from_other_tab(tab, it => it.keep(rig_of(weekday, mounts)), is_heard: is_heard)
  @days[Int(weekday)] = Drafts { versions: [mounts] }
}

fn Model.check(self, tab: BrowserTab) {
  saved = saved_by(tab)
  for i, drafts in @days {
    expect saved.rig_for(Weekday.all[i]).mounts.sorted_by(it => Int(it.lens)) == drafts.mounts()
  }

  open = @days[Int(@weekday)]
  expect tab.is_enabled("Undo") == (open.at > 0)
  expect tab.is_enabled("Redo") == (open.at < open.versions.size - 1)
  expect tab.texts(css(".toast")).map(text => Text(text.cut('.').0))
    == [@notice].filter_map(it => it)
}

// Each step runs in Chromium, so this draws a few long sessions itself, and not hundreds.
test "whatever a player does, the save, Undo, Redo and the notice agree with a plain model" {
  set_time_limit(4m)
  var rng = random.new(each(0..3))
  steps = Step.all.flat_map(step => List.filled(step.odds, step))
  readers = [mount(:left_reader, 20, 30, 0, 30), mount(:right_reader, 100, 30, 0, 30)]
  tab = open_with([rig_of(:monday, readers), rig_of(:tuesday, readers)])
  var model = Model { days: List.filled(2, Drafts { versions: [readers] }) }
  for _ in 0..100 {
    step = steps[rng.below(steps.size)]
    model.play(tab, step)

    // A tab can't show what it hasn't heard of, but its next change has to build on that.
    if step == :other_tab_builds_unheard { model.play(tab, changes[rng.below(changes.size)]) }
    model.check(tab)
  }

  // Every version can still be reached.
  for _ in 0..model.days[Int(model.weekday)].at {
    model.play(tab, :undo)
    model.check(tab)
  }
}
