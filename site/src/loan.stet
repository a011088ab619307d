// What came of borrowing another day's lenses, and how the page tells it.
import ./lens { Lens }
import ./rig { Rig }

// The rig that was borrowed from, and the open day's before and after.
pub data Loan { lender: Rig, before: Rig, after: Rig }

type Fate = put_up | moved | already_there | not_in_drawer | no_room

// This is none for a lens that the lender doesn't have up.
fn Loan.fate_of(self, lens: Lens) -> Fate? {
  wanted = try @lender.mount_of(lens)
  if not @after.mounts.has(wanted) {
    return if @after.weekday.drawer().has(lens) { :no_room } else { :not_in_drawer }
  }

  own = @before.mount_of(lens) else return :put_up
  if own == wanted { :already_there } else { :moved }
}

// As in "the left reader, monocle and smoked glass".
fn Loan.lenses(self, fate: Fate) -> Text? {
  names = Lens.all.filter(lens => @fate_of(lens) == fate).map(lens => lens.label.lower_ascii())
  last = try names.last()
  if names.size == 1 { "the {last}" } else { "the {names[..names.size - 1].join(", ")} and {last}" }
}

pub fn Loan.notice(self) -> Text {
  (lender, today) = (@lender.weekday.label, @after.weekday.label)
  opening = if @after == @before {
    "Nothing changed by borrowing from {lender}."
  } else {
    "Borrowed from {lender}."
  }

  var sentences: List<Text> = [opening]
  if @lenses(:put_up) is some(names) { sentences.push("Put up {names}.") }
  if @lenses(:moved) is some(names) { sentences.push("Moved {names}.") }
  if @lenses(:no_room) is some(names) {
    sentences.push("Your other lenses leave no room for {names}.")
  }

  if @lenses(:not_in_drawer) is some(names) { sentences.push("{today}'s drawer lacks {names}.") }
  sentences.join(" ")
}
