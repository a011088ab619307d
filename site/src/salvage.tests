import json
import random
import test_tabs { BrowserTab, css, open_blank_tab, open_tab, wait }
import ./lens { Curve, Mount }
import ./player { sliders }
import ./progress { Progress }
import ./rigs { mount }
import ./week { Weekday }

const damaged = "Your save was damaged, and what couldn't be used was dropped."

const monocle = `{"lens":"monocle","place":59,"height":24,"tilt":90,"curve":20}`
const wednesday = "\{\"weekday\":\"wednesday\",\"mounts\":[{monocle}]}"

const smoked_twice = `{"weekday":"tuesday","mounts":[{"lens":"smoked","place":20,"height":30},`
  + `{"lens":"smoked","place":90,"height":30}]}`

const bad_tuesday = save_of([smoked_twice, wednesday], [`"monday"`, `"tuesday"`], `"wednesday"`)

fn save_of(rigs: [Text], wins: [Text], last_opened: Str) -> Text {
  "\{\"rigs\":[{rigs.join(",")}],\"won\":[{wins.join(",")}],\"last_opened\":{last_opened}}"
}

fn open_saved(text: Str?) -> BrowserTab {
  tab = open_blank_tab()
  tab.store(:local, "progress", text)
  tab.visit("/")
  tab.set_frame_rate(4)
  tab
}

fn notices(tab: BrowserTab) -> List<Text> { tab.texts(css(".damage p")) }
fn days_won(tab: BrowserTab) -> List<Text> { tab.texts(css("button:has(.won-mark)")) }

test "one bad rig costs no other rig and no win, and the page says which was lost" with test_tabs {
  set_time_limit(2m)
  tab = open_saved(bad_tuesday)
  expect days_won(tab) == ["Mon", "Tue"]
  tab.click("Monocle")
  expect tab.is_visible("One lens, two jobs") and sliders(tab) == "59 24 90 20"
  tab.type("Curve", "21")
  wait(1m)
  expect notices(tab) == ["{damaged} Tuesday's rig was lost."]

  tab.reload()
  tab.click("Monocle")
  expect sliders(tab) == "59 24 90 21" and days_won(tab) == ["Mon", "Tue"]
  expect notices(tab).is_empty() and tab.stored(:local, "progress.unread") == bad_tuesday
  tab.click(css("button", showing: "Tue"))
  expect tab.name_of(css("#town")).ends_with("under 0 lenses")
}

test "a win that names no weekday costs nothing else" with test_tabs {
  tab = open_saved(save_of([wednesday], [`"monday"`, `"someday"`, `"friday"`], `"wednesday"`))
  expect days_won(tab) == ["Mon", "Fri"]
  tab.click("Monocle")
  expect sliders(tab) == "59 24 90 20" and notices(tab) == [damaged]
}

test "text that's cut short gives a fresh week and a notice, and no save gives no notice"
    with test_tabs {
  is_saved = each(true, false)
  tab = open_saved(if is_saved { `{"rigs":[` } else { none })
  expect tab.is_visible("Bath and bread") and sliders(tab) == "42 25 -64 30"
  expect notices(tab) == if is_saved { [damaged] } else { [] }
}

test "a notice that's dismissed stays away, unless the save is damaged again" with test_tabs {
  set_time_limit(2m)
  tab = open_saved(bad_tuesday)
  tab.click("Dismiss")
  tab.click("Monocle")
  tab.type("Curve", "21")
  expect notices(tab).is_empty()
  tab.store(:local, "progress", bad_tuesday)
  expect notices(tab).size == 1 and sliders(tab) == "59 24 90 20"

  // This gives the week that the tab saved last, which has to be saved again all the same.
  tab.type("Curve", "21")
  tab.reload()
  tab.click("Monocle")
  expect notices(tab).is_empty() and sliders(tab) == "59 24 90 21"
}

test "further damage adds to a notice that hasn't been dismissed" with test_tabs {
  tab = open_saved(bad_tuesday)
  tab.store(:local, "progress", `{"rigs":[{"weekday":"monday"}]}`)
  expect notices(tab) == ["{damaged} Monday's and Tuesday's rigs were lost."]
}

test "two tabs that open a damaged save keep what was salvaged, and each other's changes"
    with test_tabs {
  set_time_limit(2m)
  tab = open_saved(bad_tuesday)
  other = open_tab("/")
  other.click("Monocle")
  other.type("Tilt", "80")
  tab.click("Monocle")
  tab.type("Curve", "21")
  expect notices(tab).size == 1 and notices(other).size == 1
  expect sliders(other) == "59 24 80 21" and days_won(other) == ["Mon", "Tue"]
  expect tab.stored_keys(:local) == ["progress", "progress.unread"]
}

test "what a tab salvaged isn't saved over a sound save that it hasn't heard of" with test_tabs {
  tab = open_saved(bad_tuesday)
  tab.store(:local, "progress", save_of([], [`"friday"`], `"friday"`), is_heard: false)
  tab.click("Thu")
  expect tab.stored(:local, "progress") == save_of([], [`"friday"`], `"thursday"`)
}

test "while the storage is full, the damaged text stays, and changes build on the salvage"
    with test_tabs {
  tab = open_saved(each(bad_tuesday, save_of([wednesday], [], `"wednesday"`)))
  tab.click("Monocle")
  tab.store(:local, "progress", bad_tuesday, is_heard: false)
  tab.set_storage_full(true)
  tab.type("Curve", "21")
  tab.type("Tilt", "80")
  expect sliders(tab) == "59 24 80 21" and tab.stored(:local, "progress") == bad_tuesday

  tab.set_storage_full(false)
  tab.type("Height", "25")
  tab.reload()
  tab.click("Monocle")
  expect sliders(tab) == "59 25 80 21" and days_won(tab) == ["Mon", "Tue"]
  expect tab.stored(:local, "progress.unread") == bad_tuesday
}

test "text that isn't a JSON object gives a fresh week" {
  text = each("", "null", "7", `"monday"`, "[{wednesday}]", `{"won":["monday"]`)
  expect of_damaged(text) == Salvage { kept: Progress(), lost: [] }
}

test "a part that's of the wrong kind, repeated or very deep costs no other part" {
  deep = "[".repeat(20_000) + "]".repeat(20_000)
  bad = each(`"rigs":7`, `"won":{}`, `"won":[]`, `"last_opened":null`, "\"rigs\":[{deep}]")
  found =
    of_damaged("\{\"rigs\":[{wednesday}],\"won\":[\"friday\"],{bad}}") else panic("it's sound")
  expect json.encode(found.kept) == save_of([wednesday], [`"friday"`], `"monday"`)
}

test "the notice lists every day whose rig was lost" {
  expect notice([:friday, :monday, :tuesday, :friday])
    == "{damaged} Monday's, Tuesday's and Friday's rigs were lost."
}

// JSON that's neither a rig nor a weekday.
table Junk      | text: Str {
  null          | "null"
  number        | "1e999"
  word          | `"someday"`
  half_a_letter | `"\ud800"`
  list          | `["monday"]`
  repeated_name | `{"a":1,"a":2}`
  no_such_day   | `{"weekday":"sunday","mounts":[]}`
}

type Flaw = twice | touching | other_drawer | no_such_lens | too_low | no_height | two_heights
type SavedDay = named(Weekday) | junk(Junk)
type SavedRig = sound(Weekday, Curve) | flawed(Weekday, Flaw) | junk(Junk)

// A plain model of a save, which knows what's wrong with each part without reading any text.
data Save { rigs: List<SavedRig>, wins: List<SavedDay>, opened: SavedDay }

fn SavedDay.text(self) -> Text {
  match self {
    :named(weekday) => json.quote(weekday.name)
    :junk(junk) => junk.text
  }
}

fn pole(lens: Str, place: Int = 20, curve: Int = 0) -> Text {
  json.fill(`{"lens":?,"place":?,"height":30,"tilt":5,"curve":?}`, lens, place, curve)
}

fn flawed_mounts(weekday: Weekday, flaw: Flaw) -> List<Text> {
  drawer = weekday.drawer()
  first = pole(drawer[0].name)
  match flaw {
    :twice => [first, pole(drawer[0].name, place: 90)]
    :touching => [first, pole(drawer[drawer.size - 1].name, place: 30)]
    :other_drawer if not drawer.has(:east_moon) => [pole("east_moon")]
    :other_drawer | :no_such_lens => [first, pole("pince_nez", place: 90)]
    :too_low => [first.replace(`"height":30`, `"height":22`)]
    :no_height => [first.replace(`"height":30,`, "")]
    :two_heights => [first.replace(`"height":30`, `"height":30,"height":31`)]
  }
}

fn SavedRig.text(self) -> Text {
  (day, mounts) = match self {
    :sound(weekday, curve) => (weekday, pole(weekday.drawer()[0].name, curve: curve))
    :flawed(weekday, flaw) => (weekday, flawed_mounts(weekday, flaw).join(","))
    :junk(junk) => return junk.text
  }

  "\{\"weekday\":\"{day.name}\",\"mounts\":[{mounts}]}"
}

fn Save.text(self) -> Text {
  save_of(@rigs.map(rig => rig.text()), @wins.map(win => win.text()), @opened.text())
}

fn Save.sound_mounts(self, weekday: Weekday) -> List<Mount> {
  @rigs.filter_map(rig => match rig {
    :sound(day, curve) if day == weekday => some(mount(day.drawer()[0], 20, 30, 5, curve))
    else => none
  })
}

fn Save.first_day(self) -> Weekday {
  if @opened is :named(weekday) { weekday } else { :monday }
}

fn Save.is_sound(self) -> Bool {
  @rigs.all(rig => rig is :sound(_, _))
    and Weekday.all.all(weekday => @sound_mounts(weekday).size <= 1)
    and @wins.all(win => win is :named(_))
    and @opened is :named(_)
}

fn Save.lost_days(self) -> List<Weekday> {
  Weekday.all.filter(
    weekday => @sound_mounts(weekday).is_empty()
      and @rigs.any(rig => rig is :flawed(day, _) and day == weekday)
  )
}

fn Save.check_kept(self, kept: Progress) {
  for weekday in Weekday.all {
    sound = @sound_mounts(weekday)
    expect kept.won.has(weekday) == @wins.has(:named(weekday))
    if sound.is_empty() {
      expect kept.rig_for(weekday) == Progress().rig_for(weekday)
    } else {
      expect kept.rig_for(weekday).mounts == sound[..1]
    }
  }
}

fn one_of<T: Copy + Owned>(edit rng: random.Rng, choices: [T]) -> T {
  choices[rng.below(choices.size)]
}

fn draw_day(edit rng: random.Rng) -> SavedDay {
  if rng.below(4) == 0 {
    :junk(one_of(edit rng, Junk.all))
  } else {
    :named(one_of(edit rng, Weekday.all))
  }
}

fn draw_rig(edit rng: random.Rng) -> SavedRig {
  is_sound = rng.below(3) > 0
  match draw_day(edit rng) {
    :named(weekday) if is_sound => :sound(weekday, rng.below(100))
    :named(weekday) => :flawed(weekday, one_of(edit rng, Flaw.all))
    :junk(junk) => :junk(junk)
  }
}

type Arrival = before_opening | heard | unheard

// Each step runs in Chromium, so this draws a few saves itself.
test "whenever a save is damaged, the page says so, and its next save keeps all that was sound"
    with test_tabs {
  set_time_limit(4m)
  arrival = Arrival.all[each(0..Arrival.all.size)]
  var rng = random.new(Int(arrival))
  tab = open_saved(none)
  for _ in 0..8 {
    save = Save {
      rigs: List.filled_by(rng.below(7), _ => draw_rig(edit rng)),
      wins: List.filled_by(rng.below(4), _ => draw_day(edit rng)),
      opened: draw_day(edit rng),
    }

    tab.store(:local, "progress.unread", none)
    tab.store(:local, "progress", save.text(), is_heard: arrival == :heard)
    if arrival == :before_opening {
      tab.reload()
      expect tab.is_visible(save.first_day().title)
    }

    if arrival != :unheard {
      expect days_won(tab).size == Weekday.all.count(weekday => save.wins.has(:named(weekday)))
      expect notices(tab).is_empty() == save.is_sound()
    }

    tab.click(css("button", showing: if tab.is_visible("Drought") { "Thu" } else { "Fri" }))
    save.check_kept(json.decode<Progress>(tab.stored(:local, "progress") else ""))
    if save.is_sound() {
      expect notices(tab).is_empty() and tab.stored(:local, "progress.unread") is none
    } else {
      [shown] = notices(tab) else panic("there should be one notice")
      expect Weekday.all.filter(weekday => shown.contains(weekday.label)) == save.lost_days()
      expect tab.stored(:local, "progress.unread") == save.text()
      tab.click("Dismiss")
    }
  }
}

test "damage to one rig or win costs no other, and lets in no bad rig" (save: Save) {
  found = of_damaged(save.text())
  kept = found?.kept else json.decode<Progress>(save.text())
  save.check_kept(kept)
  expect kept.last_opened == save.first_day()
  expect found?.lost == if save.is_sound() { none } else { some(save.lost_days()) }
  expect of_damaged(json.encode(kept)) is none
}
