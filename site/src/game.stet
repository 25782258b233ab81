// The game that's being played, and the only ways to change it. It's saved after every change.
import storage
import extra/undo
import ./day
import ./rules/cell { Cell }
import ./rules/land { Land }
import ./rules/layout { Work }
import ./rules/oasis { Oasis }

live slot = storage.slot("oasis", Oasis(:cliff), on.outside_change: start_at_dawn())
var history = undo.History<Oasis>.new(max_steps: 100)

pub live oasis = @slot.value
pub live forecast = @oasis.forecast()
pub live can_undo = @history.can_undo()

// Fails with a Refusal if the work can't be done.
pub fn build(work: Work, cell: Cell) {
  proved require day.phase == :dawn

  before = save(it => it.after(work, cell))
  @history.record(before)
}

pub fn take_back() {
  proved require day.phase == :dawn

  var earlier = copy @oasis
  if @history.undo(edit earlier) { _ = save(_ => earlier) }
}

pub fn end_day() {
  proved require day.phase != :dawn  // There's no harvest without a round.

  start_at_dawn()
  _ = save(it => it.tomorrow())
}

pub fn found(land: Land) {
  start_at_dawn()
  _ = save(_ => Oasis(land))
}

// Every change goes through here, as app.stet claims. Returns the oasis that was replaced.
fn save<E: Copy>(next: pure fn(Oasis) -> Oasis fails E) -> Oasis fails E {
  proved require day.phase == :dawn

  @slot.change(it => replace(edit it, next(it)))
}

// What could be undone, and the round that was under way, belong to an oasis that's been replaced.
fn start_at_dawn() {
  @history.clear()
  day.rewind()
}
