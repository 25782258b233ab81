// The game that's being played, and the only ways to change it. It's saved after every change.
import storage
import extra/undo
import ./day
import ./rules/cell { Cell }
import ./rules/land { Land }
import ./rules/layout { Work }
import ./rules/oasis { Oasis }

live slot = storage.slot("oasis", Oasis(:cliff), on.outside_change: start_at_dawn())
var history = undo.History<Oasis>.new(max_steps: 100)

pub live oasis = @slot.value
pub live forecast = @oasis.forecast()
pub live can_undo = @history.can_undo()

// Fails with a Refusal if the work can't be done.
pub fn build(work: Work, cell: Cell) {
  before = @slot.change(it => replace(edit it, it.after(work, cell)))
  @history.record(before)
}

pub fn take_back() {
  var earlier = copy @oasis
  if @history.undo(edit earlier) { @slot.set(earlier) }
}

pub fn end_day() {
  start_at_dawn()
  @slot.change(it => it = it.tomorrow())
}

pub fn found(land: Land) {
  start_at_dawn()
  @slot.set(Oasis(land))
}

// What could be undone, and the round that was under way, belong to an oasis that's been replaced.
fn start_at_dawn() {
  @history.clear()
  day.rewind()
}
