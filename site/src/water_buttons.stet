// The buttons under "Water is short", each of which gives a dry plot today's water.
import ./day
import ./game
import ./hand
import ./rules/cell { Cell }

pub live plots = game.oasis.waiting()

// Whether a plot has a button, and it's on.
pub fn is_on(plot: Cell) -> Bool { day.phase == :dawn and @plots.has(plot) }

// Whether a plot's button is on, but its press would be refused.
pub fn is_marked(plot: Cell) -> Bool { is_on(plot) and not game.allows(:water_today(plot)) }

pub fn press(plot: Cell) {
  if is_on(plot) { hand.attempt(:water_today(plot)) }
}
