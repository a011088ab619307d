// What can be kept of a save that can't be read as a whole.
import json
import ./progress { Progress }
import ./rig { Rig }
import ./week { Weekday }

// `lost` has the days that had a bad rig, and no sound one.
pub data Salvage { kept: Progress, lost: List<Weekday> }

pub fn of_damaged(saved: Str?) -> Salvage? {
  claim (result is not none) == (saved is some(it) and json.try_decode<Progress>(it) is none)

  text = try saved
  if json.try_decode<Progress>(text) is not none { return none }

  // A name that's repeated or a value that's too deep spoils only the part that it's in.
  options = json.Options { allow_duplicates: true, keep_deeper_raw: true }
  save = json.parse_with(text, options) catch _ { return Salvage { kept: Progress(), lost: [] } }

  var rigs = List<Rig>(), spoiled = List<Weekday>()
  for item in items_under(save, "rigs") {
    if json.try_decode<Rig>(item.json()) is some(rig) {
      rigs.push(rig)
    } else if weekday_in(item.at("weekday")) is some(weekday) {
      spoiled.push(weekday)
    }
  }

  wins = items_under(save, "won").filter_map(weekday_in)
  Salvage {
    kept: Progress.from_parts(rigs, wins, weekday_in(save.at("last_opened")) else :monday),
    lost: Weekday.all.filter(day => spoiled.has(day) and not rigs.any(rig => rig.weekday == day)),
  }
}

fn items_under(save: json.Doc, name: Str) -> List<json.Node> {
  var items = List<json.Node>()
  for member in save.root().as_object() else json.no_members {
    if member.name != name { continue }
    for item in member.value.as_list() else json.no_items { items.push(item) }
  }

  items
}

fn weekday_in(node: json.Node) -> Weekday? { Weekday.from_name(try node.as_text()) }

pub fn notice(lost: [Weekday]) -> Text {
  opening = "Your save was damaged, and what couldn't be used was dropped."
  days = Weekday.all.filter(weekday => lost.has(weekday)).map(weekday => "{weekday.label}'s")
  last = days.last() else return opening
  if days.size == 1 { return "{opening} {last} rig was lost." }
  "{opening} {days[..days.size - 1].join(", ")} and {last} rigs were lost."
}
