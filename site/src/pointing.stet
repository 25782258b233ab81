// What the player is pointing at, with a pointer or with the focus.
import ./rules/cell { Cell }
import ./water_buttons

// A square is on the map, or has a turn on the board. A button is a dry plot's.
pub type Target = square(Cell) | button(plot: Cell)

// The latest wins. A button replaces all that came before it, but a square only covers a button,
// which may still have the focus when the mouse leaves the map.
var targets: List<Target> = []

pub live target: Target? = @targets.last_where(it => not is_lost(it))
pub live square: Cell? = if @target is some(:square(cell)) { cell } else { none }

// These two hear every move of the pointer, and most of those stay on one target.
pub fn at_square(cell: Cell) {
  if @target == :square(cell) { return }
  leave_squares()
  @targets.push(:square(cell))
}

pub fn at_button(plot: Cell) {
  if @target != :button(plot) { @targets = [:button(plot)] }
}

pub fn leave_squares() { @targets.retain(it => it is not :square(_)) }

pub fn leave_button(plot: Cell) { @targets.retain(it => it != :button(plot)) }

// A button that's removed or turned off never hears the pointer or the focus leave. So this is
// called when the ledger turns a leaf, and when a button is lost to a change in the game.
pub fn leave_buttons() { @targets.retain(it => it is not :button(_)) }

fn is_lost(it: Target) -> Bool { it is :button(plot) and not water_buttons.is_on(plot) }

task forget_lost_button {
  run while @targets.any(it => is_lost(it))

  leave_buttons()
}
