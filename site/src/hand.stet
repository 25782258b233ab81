// The tool that the player holds, and what they do with it.
import widgets/toasts
import ./day
import ./game { Move }
import ./pointing
import ./rules/cell { Cell }
import ./rules/layout { Work }
import ./tools { Tool }
import ./words

pub var tool = Tool.barley

// The channel or plot whose sluice is being set.
pub var first_pick: Cell? = none

tested claim @first_pick is none or (@tool == :sluice and day.phase == :dawn)

// The squares that the first pick would be allowed to draw from.
pub live choices: List<Cell> = match @first_pick {
  some(first) => first.neighbors().filter(source => game.allows(:build(:draw_from(source), first)))
  none => []
}

pub live can_take_back = (game.can_undo or @first_pick is not none) and day.phase == :dawn

pub fn pick_up(next: Tool) {
  if next != @tool { drop_pick() }
  @tool = next
}

pub fn drop_pick() { @first_pick = none }

// What using the tool on a square asks for. A sluice's work is done on its first pick.
pub type Intent = look | pick | drop_pick | build(work: Work, place: Cell)

pub fn intent(cell: Cell) -> Intent {
  match @tool.purpose {
    :look => :look
    :build(work) => :build(work, cell)
    :set_sluice => match @first_pick {
      none => :pick
      some(first) if first == cell => :drop_pick
      some(first) => :build(:draw_from(cell), first)
    }
  }
}

pub fn use_on(cell: Cell) {
  pointing.at_square(cell)
  match intent(cell) {
    :look => {}
    _ if day.phase != :dawn => explain(words.round_has_begun)
    :pick if game.oasis.layout.has_sluice(cell) => @first_pick = cell
    :pick => explain(words.nothing_to_pick)
    :drop_pick => drop_pick()
    :build(work, place) => attempt(:build(work, place))
  }
}

// A move that's refused keeps a sluice's first pick.
pub fn attempt(move: Move) {
  proved require day.phase == :dawn

  game.make(move) catch refusal { return explain(words.refusal(refusal)) }
  drop_pick()
}

pub fn take_back() {
  drop_pick()
  if @can_take_back { game.take_back() }
}

fn explain(refusal: Str) { toasts.show(refusal, kind: :warning, duration: 4s) }
