// A day's rig, and the steps that can be undone or redone from it.
import extra/undo { History }
import ./loan { Loan }
import ./rig { Rig }

// A run of changes by one control is undone as one step.
pub type Trail { pub readonly rig: Rig, history: History<Rig>, last_control: Text? = none }
  claim @history.max_steps > 0

pub fn Trail.new(take rig: Rig) -> Trail { Trail { rig, history: History<Rig>.new() } }

pub fn Trail.can_undo(self) -> Bool { @history.can_undo() }
pub fn Trail.can_redo(self) -> Bool { @history.can_redo() }

// Undo mustn't erase what another tab has built, so the steps go if they lead to some other rig.
pub fn Trail.leading_to(take self, rig: Rig) -> Trail {
  claim result.rig == rig

  if @rig == rig { self } else { Trail(rig) }
}

pub fn Trail.change(edit self, control: Text?, change: fn(edit Rig)) {
  before = copy @rig
  change(edit @rig)
  if @rig == before { return }
  if control is none or control != @last_control { @history.record(before) }
  @last_control = control
}

spec fn undone(trail: Trail) -> Rig {
  var steps = trail
  steps.undo()
  steps.rig
}

pub fn Trail.borrow(edit self, lender: Rig) -> Loan {
  claim result == Loan { lender, before: old @rig, after: @rig }
  claim @rig.weekday == old @rig.weekday

  // If nothing changed, Undo and Redo are as they were. Otherwise one Undo puts the rig back.
  claim if @rig == old @rig { identical(self, old self) } else { undone(self) == old @rig }

  before = copy @rig
  @change(none, it => it.borrow(lender))
  Loan { lender, before, after: @rig }
}

// Makes the rig as it stands one that Undo will come back to.
pub fn Trail.end_step(edit self) { @last_control = none }

pub fn Trail.undo(edit self) {
  if @history.undo(edit @rig) { @end_step() }
}

pub fn Trail.redo(edit self) {
  if @history.redo(edit @rig) { @end_step() }
}
