// The game that's being played, and the only ways to change it. It's saved after every change.
import storage
import extra/undo
import widgets/toasts
import ./day
import ./hand
import ./lost_save
import ./rules/cell { Cell }
import ./rules/land { Land }
import ./rules/layout { Work }
import ./rules/oasis { Oasis }
import ./words

pub const save_key = "oasis"

live slot =
  storage.slot(save_key, Oasis(:cliff), shows_notice: false, on.outside_change: start_at_dawn())

var history = undo.History<Oasis>.new(max_steps: 100)

pub live oasis = @slot.value
pub live is_new_camp = @slot.found is none
pub live has_save_failed = @slot.has_failed
pub live forecast = @oasis.forecast()
pub live can_undo = @history.can_undo()

// A change that the player asks for at dawn, which is one step for Undo.
pub type Move = build(work: Work, cell: Cell) | water_today(plot: Cell)

// The oasis that a move would leave. Fails with a Refusal if it can't be made.
pub fn after(move: Move) -> Oasis {
  match move {
    :build(work, cell) => @oasis.after(work, cell)
    :water_today(plot) => @oasis.watering_today(plot)
  }
}

pub fn allows(move: Move) -> Bool {
  _ = after(move) catch _ { return false }
  true
}

// Fails with a Refusal if the move can't be made.
pub fn make(move: Move) {
  proved require day.phase == :dawn

  before = copy @oasis
  if change_to(after(move)) { @history.record(before) }
}

pub fn take_back() {
  proved require day.phase == :dawn

  var earlier = copy @oasis
  if @history.undo(edit earlier) { _ = change_to(earlier) }
}

// Returns false if there's no harvest, because another tab has replaced the oasis.
pub fn end_day() -> Bool {
  proved require day.phase != :dawn  // There's no harvest without a round.

  start_at_dawn()
  change_to(@oasis.tomorrow())
}

pub fn found(land: Land) {
  start_at_dawn()
  _ = change_to(Oasis(land))
}

// Every change goes through here, as app.stet claims. Returns whether it was made, which it is even
// if there's no room to save it.
fn change_to(next: Oasis) -> Bool {
  proved require day.phase == :dawn

  // A sleeping tab can miss a damaged save too, which this is about to replace.
  lost_save.look()
  is_made = replace_or_catch_up(next)
  retry_if_storage_was_cleared()
  lost_save.note_own_save()

  if not is_made { toasts.show(words.changed_elsewhere, kind: :warning) }
  is_made
}

// A tab that was asleep may have missed another's saves. It then takes the newer game, leaves that
// alone, and returns false.
fn replace_or_catch_up(next: Oasis) -> Bool {
  shown = copy @oasis
  @slot.change(latest => {
    if latest != shown { return false }
    latest = next
    true
  })
}

// After a failure, `change` won't write over any outside change. But if the player has cleared the
// site's data to make room, there's nothing to write over.
fn retry_if_storage_was_cleared() {
  if @has_save_failed and Storage.get(:local, save_key) is none { @slot.set(@oasis) }
}

// What could be undone, a sluice's first pick and the round that was under way all belong to an
// oasis that's been replaced.
fn start_at_dawn() {
  @history.clear()
  hand.drop_pick()
  day.rewind()
}
