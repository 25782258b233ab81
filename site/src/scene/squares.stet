// The cells as controls, which lie invisibly over the picture.
import ../game
import ../gesture
import ../hand
import ../pointing
import ../rules/cell { Cell, all_cells }
import ../rules/layout { Layout }
import ../tools { Tool }
import ../words
import ./projection { lying_at }

pub view Squares() {
  // Tab stops at just one cell, and the arrow keys move on from there.
  var tab_stop = Cell(4, 4)

  fn step(event: KeyEvent) {
    next = match event.key {
      "ArrowRight" => @tab_stop.shifted(1, 0)
      "ArrowLeft" => @tab_stop.shifted(-1, 0)
      "ArrowDown" => @tab_stop.shifted(0, 1)
      "ArrowUp" => @tab_stop.shifted(0, -1)
      else => return
    }

    event.prevent_default()
    event.stop_propagation()
    if next.is_on_map() { Window.focus("cell-{next.name()}") }
  }

  // The keys slide a zoomed map under a resting mouse, so only a mouse that moves is pointing.
  <g on.keydown={step(event)} on.pointerleave={pointing.leave_squares()}>
    for cell in all_cells key cell {
      <rect
        id="cell-{cell.name()}"
        class="square"
        transform={lying_at(cell)}
        x="-50"
        y="-50"
        width="100"
        height="100"
        role="button"
        tabindex={if cell == @tab_stop { 0 } else { -1 }}
        aria-label="{cell.name()}: {words.place(game.oasis.layout, game.forecast, cell)}"
        aria-pressed={if hand.first_pick == cell { true } else { none }}
        on.pointermove={pointing.at_square(cell)}
        on.focus={
          @tab_stop = cell
          pointing.at_square(cell)
        }
        on.blur={pointing.leave_squares()}
        on.click={if gesture.is_tap(event) { hand.use_on(cell) }}
        on.keydown.enter={hand.use_on(cell)}
        on.keydown.space.prevent={hand.use_on(cell)}
      />
    }
    if pointing.square is some(cell) { <Cursor cell={cell} kind="pointed"/> }
    if hand.first_pick is some(cell) { <Choices first={cell}/> }
    <Cursor cell={@tab_stop} kind="keyboard"/>
  </g>
}

// Marks a sluice's first pick and what it may draw from, in front of anything that could hide them.
view Choices(first: Cell) {
  for source in hand.choices key source { <Cursor cell={source} kind="choice"/> }
  <Cursor cell={first} kind="picked"/>
}

view Cursor(cell: Cell, kind: Literal) {
  <rect
    class="cursor cursor-{kind}"
    transform={lying_at(cell)}
    x="-50"
    y="-50"
    width="100"
    height="100"
    rx="10"
  />
}

// Marks the cells that suit the tool in hand.
pub view Marks() {
  live suitable = all_cells.filter(cell => is_marked(game.oasis.layout, hand.tool, cell))

  for cell in @suitable key cell {
    <rect class="mark" transform={lying_at(cell)} x="-44" y="-44" width="88" height="88" rx="10"/>
  }
}

// A house suits nearly every cell, and a new crop nearly every plot, so marks wouldn't help there.
fn is_marked(layout: Layout, tool: Tool, cell: Cell) -> Bool {
  match tool.purpose {
    :look | :set_sluice | :build(:raise_house) => false
    :build(:sow(_)) if layout.plot_at(cell) is not none => false
    :build(work) => layout.allows(work, cell)
  }
}
