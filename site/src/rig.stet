// The lenses that a player has put up for one day's puzzle.
import json { Json }
import ./lens { Lens, Mount, first_place, highest, last_place, lowest }
import ./week { Weekday }

pub type Rig { pub readonly weekday: Weekday, pub readonly mounts: List<Mount> }
  // Every lens comes from that day's drawer.
  claim every mount in @mounts { @weekday.drawer().has(mount.lens) }
  // Each is mounted once at most, and has room to swing without touching another.
  // allow(slow-guard): there are only six lenses, so a longer list soon fails.
  claim every i, one in @mounts {
    every j, other in @mounts { i == j or (one.lens != other.lens and are_apart(one, other)) }
  }

pub Rig is Json

fn are_apart(one: Mount, other: Mount) -> Bool {
  (across, up) = (one.place - other.place, one.height - other.height)
  room = one.lens.swing() + other.lens.swing()
  across * across + up * up >= room * room
}

pub fn Rig.new(weekday: Weekday) -> Rig {
  claim result.weekday == weekday and result.mounts.is_empty()

  Rig { weekday, mounts: [] }
}

pub fn Rig.mount_of(self, lens: Lens) -> Mount? { @mounts.first_where(mount => mount.lens == lens) }

// A lens that's already up, and would be in the way of this one.
pub fn Rig.obstacle(self, wanted: Mount) -> Lens? {
  @mounts.first_where(other => other.lens != wanted.lens and not are_apart(wanted, other))?.lens
}

// Mounts a lens, or moves it if it's already up. Returns false if it can't go there.
pub fn Rig.put(edit self, wanted: Mount) -> Bool {
  spec has_room = every other in old @mounts {
    other.lens == wanted.lens or are_apart(wanted, other)
  }

  claim result == (@weekday.drawer().has(wanted.lens) and has_room)
  claim if result { @mounts.has(wanted) } else { identical(self, old self) }
  claim every i, other in old @mounts { other.lens == wanted.lens or @mounts.get(i) == other }
  claim every mount in @mounts { mount == wanted or (old @mounts).has(mount) }
  claim @weekday == old @weekday

  if not @weekday.drawer().has(wanted.lens) or @obstacle(wanted) is not none { return false }
  if @mounts.find_where(mount => mount.lens == wanted.lens) is some(index) {
    @mounts[index] = wanted
  } else {
    @mounts.push(wanted)
  }

  true
}

pub fn Rig.take_down(edit self, lens: Lens) {
  claim every mount in @mounts { mount.lens != lens }

  // The other lenses stay just as they were.
  claim @mounts == (old @mounts).filter(mount => mount.lens != lens)
  claim @weekday == old @weekday

  if @mounts.find_where(mount => mount.lens == lens) is some(index) { _ = @mounts.remove(index) }
}

pub fn Rig.without(take self, lens: Lens) -> Rig {
  claim result.weekday == old @weekday
  claim result.mounts == (old @mounts).filter(mount => mount.lens != lens)

  @take_down(lens)
  self
}

// The same mount at the nearest spot that has room for it, if there's any.
pub fn Rig.nearest_room(self, wanted: Mount) -> Mount? {
  claim if @obstacle(wanted) is none { result == wanted }
  claim if result is some(found) {
    @obstacle(found) is none
      and found == Mount { ..wanted, place: found.place, height: found.height }
  }

  if @obstacle(wanted) is none { return wanted }

  var free = List<Mount>()
  for place in first_place..=last_place {
    for height in lowest..=highest {
      moved = Mount { ..wanted, place, height }
      if @obstacle(moved) is none { free.push(moved) }
    }
  }

  free.min_by(moved => (moved.pivot() - wanted.pivot()).length())
}

// Whether each of my lenses is up in `mixed`, either as I had it or as the lender has it.
spec fn is_mix(mixed: Rig, own: Rig, lender: Rig) -> Bool {
  mixed.weekday == own.weekday and every mine in own.mounts {
    mixed.mounts.has(mine)
      or any lent in lender.mounts { lent.lens == mine.lens and mixed.mounts.has(lent) }
  }
}

// Whether `coming` has all that `mixed` took from the lender.
spec fn covers(coming: [Mount], mixed: Rig, lender: Rig) -> Bool {
  every lent in lender.mounts {
    if mixed.mounts.has(lent) { coming.has(lent) }
  }
}

// Copies another rig's lenses, all at once, so that two may swap places. A lens stays behind if it
// isn't in this day's drawer, or would touch one that isn't moving.
pub fn Rig.borrow(edit self, lender: Rig) {
  // No lens is nudged aside, and none of mine is put away, or moved unless it's lent.
  claim every mount in @mounts { (old @mounts).has(mount) or lender.mounts.has(mount) }
  claim is_mix(self, old self, lender)

  // A lens comes if there's any way that it could.
  claim every mixed: Rig {
    if is_mix(mixed, old self, lender) { covers(@mounts, mixed, lender) }
  }

  // My lenses keep their order, so a borrowing that brings nothing new isn't taken for a change.
  claim every i, own in old @mounts { @mounts.get(i)?.lens == own.lens }

  var coming = lender.mounts.filter(lent => @weekday.drawer().has(lent.lens))

  // A lens that can't move may be in the way of another in turn.
  loop {
    invariant every lent in coming { lender.mounts.has(lent) and @weekday.drawer().has(lent.lens) }
    invariant every i, one in coming {
      every j, other in coming { i == j or one.lens != other.lens }
    }

    invariant every mixed: Rig {
      if is_mix(mixed, self, lender) { covers(coming, mixed, lender) }
    }

    staying = @mounts.filter(own => not coming.any(lent => lent.lens == own.lens))
    fitting = coming.filter(lent => staying.all(own => are_apart(lent, own)))
    if fitting.size == coming.size { break }

    // Any mix has the lenses that are staying, so it can't have one that would touch them.
    prove every mixed: Rig {
      if is_mix(mixed, self, lender) { covers(fitting, mixed, lender) }
    } by {
      if is_mix(mixed, self, lender) {
        prove covers(coming, mixed, lender)
        prove every own in staying { mixed.mounts.has(own) }
        prove every lent in coming {
          if mixed.mounts.has(lent) {
            every own in staying { are_apart(lent, own) }
          }
        }
      }
    }

    coming = fitting
  }

  updated = @mounts.map(own => coming.first_where(lent => lent.lens == own.lens) else own)
  added = coming.filter(lent => @mount_of(lent.lens) is none)

  // Two that come had room on the lender's day, and two that stay had room here.
  prove every one in coming {
    every other in coming { one.lens == other.lens or are_apart(one, other) }
  }

  prove every lent in coming {
    every own in updated {
      lent.lens == own.lens or (are_apart(lent, own) and are_apart(own, lent))
    }
  }

  prove every i, one in updated {
    every j, other in updated { i == j or (one.lens != other.lens and are_apart(one, other)) }
  }

  prove every i, one in added {
    every j, other in added { i == j or (one.lens != other.lens and are_apart(one, other)) }
  }

  prove every lent in added {
    every own in updated { lent.lens != own.lens }
  }

  @mounts = updated + added
  prove every lent in coming { @mounts.has(lent) }
}
