// Flat things are drawn on a plan, where each cell is 100 units square, and the plan is then tilted
// into a diamond. Upright things are drawn untilted, at the place where they stand.
import ../point { Point }
import ../rules/cell { Cell }

const across = 0.44
const down = 0.26

pub const tilt = "matrix({across} {down} {-across} {down} 0 0)"

pub fn tilted(plan: Point) -> Point { Point((plan.x - plan.y) * across, (plan.x + plan.y) * down) }

// The middle of a cell, on the plan.
pub fn middle(cell: Cell) -> Point { Point(F64(cell.column * 100 + 50), F64(cell.row * 100 + 50)) }

pub fn lying_at(cell: Cell) -> Text { "translate({middle(cell).svg()})" }

pub fn standing_at(cell: Cell) -> Text { "translate({tilted(middle(cell)).svg()})" }

// A number from 0 to 1 that looks random but never changes, so that no two rocks are alike.
pub fn quirk(cell: Cell, salt: Int) -> F64 {
  scattered = F64(cell.column * 127 + cell.row * 311 + salt * 74 + 1).sin() * 43758.5453
  scattered - scattered.floor()
}
