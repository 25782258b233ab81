// The tool that the player holds, and the cell that they point at.
import widgets/toasts
import ./day
import ./game
import ./rules/cell { Cell }
import ./rules/layout { Work }
import ./words

pub table Tool | title: Str | work: Work? {
  look         | "Look"     | none
  channel      | "Channel"  | Work.dig
  barley       | "Barley"   | Work.sow(:barley)
  roses        | "Roses"    | Work.sow(:roses)
  melons       | "Melons"   | Work.sow(:melons)
  palm         | "Palm"     | Work.plant_palm
  house        | "House"    | Work.raise_house
  clear        | "Clear"    | Work.clear
}

pub var tool = Tool.barley
pub var pointed: Cell? = none

pub live can_take_back = game.can_undo and day.phase == :dawn

pub fn pick_up(next: Tool) { @tool = next }

pub fn point_at(cell: Cell?) { @pointed = cell }

pub fn use_on(cell: Cell) {
  @pointed = cell
  work = @tool.work else return
  if day.phase != :dawn { return explain(words.round_has_begun) }
  game.build(work, cell) catch refusal { explain(words.refusal(refusal)) }
}

pub fn take_back() {
  if @can_take_back { game.take_back() }
}

fn explain(refusal: Str) { toasts.show(refusal, kind: :warning, duration: 4s) }
