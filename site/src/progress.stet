// What's kept between visits: each day's rig, and which days have been won.
import json { Json }
import ./day { Day }
import ./lens { Mount }
import ./rig { Rig }
import ./week { Weekday }

pub type Progress {
  rigs: List<Rig> = [],
  pub readonly won: List<Weekday> = [],
  pub last_opened: Weekday = :monday,
}
  // No day has two rigs.
  claim every weekday in Weekday.all { @rigs.count(rig => rig.weekday == weekday) <= 1 }
  // No method takes a win away, including one that's added later.
  claim every method {
    every weekday in old @won { @won.has(weekday) }
  }

pub Progress is Json

pub fn Progress.new() -> Progress { Progress {} }

pub fn Progress.from_parts(rigs: [Rig], won: [Weekday], last_opened: Weekday) -> Progress {
  // Each day has the first of its rigs, or else starts as on a first visit.
  claim every weekday: Weekday {
    result.rig_for(weekday)
      == (rigs.first_where(rig => rig.weekday == weekday) else first_rig(weekday))
  }

  claim result.won == won and result.last_opened == last_opened

  firsts = Weekday.all.filter_map(weekday => rigs.first_where(rig => rig.weekday == weekday))
  Progress { rigs: firsts, won, last_opened }
}

pub fn Progress.is_untouched(self) -> Bool { self == Progress() }

pub fn Progress.rig_for(self, weekday: Weekday) -> Rig {
  claim result.weekday == weekday

  @rigs.first_where(rig => rig.weekday == weekday) else first_rig(weekday)
}

// The week begins with one lens already up, though not yet aimed, so that there's light to look at.
fn first_rig(weekday: Weekday) -> Rig {
  var rig = Rig(weekday)
  if weekday == :monday {
    _ = rig.put(Mount { lens: :left_reader, place: 42, height: 25, tilt: -64 })
  }

  rig
}

pub fn Progress.keep(edit self, rig: Rig) {
  // It replaces that day's rig, and no other day's.
  claim every weekday: Weekday {
    @rig_for(weekday) == if weekday == rig.weekday { rig } else { (old self).rig_for(weekday) }
  }

  claim identical(self, Progress { ..old self, rigs: @rigs })

  @rigs.retain(other => other.weekday != rig.weekday)
  @rigs.push(rig)
}

pub fn Progress.record(edit self, day: Day) {
  // A day is ticked off just when it's won, and stays so.
  claim every weekday: Weekday {
    @won.has(weekday) == ((old @won).has(weekday) or (weekday == day.rig.weekday and day.is_won()))
  }

  claim identical(self, Progress { ..old self, won: @won })

  if day.is_won() and not @won.has(day.rig.weekday) { @won.push(day.rig.weekday) }
}

// Makes a change that leaves every rig and win. That's proved of each change that the page passes,
// so none can put an older copy of the week in this one's place.
pub fn Progress.amend(edit self, change: pure fn(edit Progress)) {
  claim identical(@rigs, old @rigs)
  claim every weekday in old @won { @won.has(weekday) }

  change(edit self)
}

pub fn Progress.is_week_won(self) -> Bool {
  claim result == every weekday: Weekday { @won.has(weekday) }

  Weekday.all.all(weekday => @won.has(weekday))
}
