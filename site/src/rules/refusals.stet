// Why a move is refused, and which plots a refused clearing would cost.
import ./cell { Cell, by_column_and_row, is_by_column_and_row }
import ./layout { Layout, Obstacle, Work }
import ./plot { Plot }

// `owed_first` is for a dry plot that yesterday's dry plots leave no room for. The last two are for
// a clearing that would leave too little water, and list the plots that it costs.
pub type Refusal =
  | blocked(Obstacle)
  | too_poor(price: Int)
  | last_plot
  | too_little_water
  | owed_first(plot: Cell)
  | takes_shade(plots: List<Cell>)
  | changes_route(plots: List<Cell>)

// The reason to give when the keeper finds no rota for the layout that some work would leave.
internal fn want_of_water(work: Work, cell: Cell, was: Layout, now: Layout) -> Refusal {
  if work != :clear { return :too_little_water }
  plots = worse_off(was, now)
  if was.plot_at(cell) is none { :changes_route(plots) } else { :takes_shade(plots) }
}

internal fn worse_off(was: Layout, now: Layout) -> List<Cell> {
  claim are_the_worse_off(result, was, now)

  cells = now.plots
    .filter(
      plot => now.shade(plot) < was.shade(plot)
        or now.gate_of(plot)?.cell != was.gate_of(plot)?.cell
    )
    .map(plot => plot.cell)
  prove cells.all_distinct(cell => cell)
  prove every plot in now.plots { cells.has(plot.cell) == is_worse_off(plot, was, now) }
  by_column_and_row(cells)
}

// These are just the plots that lose shade or change their channel, by column and then by row.
internal spec fn are_the_worse_off(cells: [Cell], was: Layout, now: Layout) -> Bool {
  (every plot in now.plots { cells.has(plot.cell) == is_worse_off(plot, was, now) })
    and (every cell in cells {
      any plot in now.plots { plot.cell == cell }
    })
    and is_by_column_and_row(cells)
}

internal spec fn is_worse_off(plot: Plot, was: Layout, now: Layout) -> Bool {
  loses_shade(plot, was, now) or changes_channel(plot, was, now)
}

internal spec fn loses_shade(plot: Plot, was: Layout, now: Layout) -> Bool {
  now.shade(plot) < was.shade(plot)
}

internal spec fn changes_channel(plot: Plot, was: Layout, now: Layout) -> Bool {
  now.gate_of(plot)?.cell != was.gate_of(plot)?.cell
}
