// The game that's being played, and the only ways to change it.
import extra/undo
import ./rules/cell { Cell }
import ./rules/layout { Work }
import ./rules/oasis { Oasis }

pub var oasis = Oasis(:cliff)
var history = undo.History<Oasis>.new(max_steps: 100)

pub live forecast = @oasis.forecast()
pub live can_undo = @history.can_undo()

// Fails with a Refusal if the work can't be done.
pub fn build(work: Work, cell: Cell) {
  next = @oasis.after(work, cell)
  @history.record(@oasis)
  @oasis = next
}

pub fn take_back() { @history.undo(edit @oasis) }

pub fn end_day() {
  @history.clear()
  @oasis = @oasis.tomorrow()
}
