// The tool that the player holds, and what they do with it.
import widgets/toasts
import ./day
import ./game { Move }
import ./pointing
import ./rules/cell { Cell }
import ./rules/layout { Work }
import ./words

// A sluice has no work until both of its squares are picked.
pub table Tool | title: Str | work: Work? {
  look         | "Look"     | none
  channel      | "Channel"  | Work.dig
  barley       | "Barley"   | Work.sow(:barley)
  roses        | "Roses"    | Work.sow(:roses)
  melons       | "Melons"   | Work.sow(:melons)
  palm         | "Palm"     | Work.plant_palm
  house        | "House"    | Work.raise_house
  clear        | "Clear"    | Work.clear
  sluice       | "Sluice"   | none
}

pub fn Tool.advice(self) -> Text {
  if self == :sluice { words.sluice_advice } else { words.advice(@work) }
}

pub var tool = Tool.barley

// The channel or plot whose sluice is being set.
pub var first_pick: Cell? = none

tested claim @first_pick is none or (@tool == :sluice and day.phase == :dawn)

// The squares that the first pick would be allowed to draw from.
pub live choices: List<Cell> = match @first_pick {
  some(first) => first.neighbors().filter(source => game.allows(:build(:draw_from(source), first)))
  none => []
}

pub live can_take_back = (game.can_undo or @first_pick is not none) and day.phase == :dawn

pub fn pick_up(next: Tool) {
  if next != @tool { drop_pick() }
  @tool = next
}

pub fn drop_pick() { @first_pick = none }

pub fn use_on(cell: Cell) {
  pointing.at_square(cell)
  if @tool == :look { return }
  if day.phase != :dawn { return explain(words.round_has_begun) }
  (work, place) = work_on(cell) else return pick_first(cell)
  attempt(:build(work, place))
}

// The work that using the tool on a cell would ask for, and where it would be done.
pub fn work_on(cell: Cell) -> (Work, Cell)? {
  if @first_pick is some(first) and first != cell { return (Work.draw_from(cell), first) }
  (try @tool.work, cell)
}

fn pick_first(cell: Cell) {
  if not game.oasis.layout.has_sluice(cell) { return explain(words.nothing_to_pick) }
  @first_pick = if @first_pick == cell { none } else { cell }
}

// Whether a plot has a button under "Water is short", and it's on.
pub fn has_live_button(plot: Cell) -> Bool { day.phase == :dawn and game.oasis.waiting().has(plot) }

// Whether a plot's button is on, but its press would be refused.
pub fn has_marked_button(plot: Cell) -> Bool {
  has_live_button(plot) and not game.allows(:water_today(plot))
}

pub fn water_today(plot: Cell) {
  if has_live_button(plot) { attempt(:water_today(plot)) }
}

// A move that's refused keeps a sluice's first pick.
fn attempt(move: Move) {
  proved require day.phase == :dawn

  game.make(move) catch refusal { return explain(words.refusal(refusal)) }
  drop_pick()
}

pub fn take_back() {
  drop_pick()
  if @can_take_back { game.take_back() }
}

fn explain(refusal: Str) { toasts.show(refusal, kind: :warning, duration: 4s) }
