// The form in which a game is kept in the browser. Routes, thirsts and turns aren't saved, and are
// worked out again.
import json { Json }
import ./cell { Cell }
import ./land { Land }
import ./layout { House, Layout }
import ./plot { Plot }

pub data Saved {
  layout: SavedLayout,
  line: List<Cell>,
  owed: List<Cell>,
  day: Int,
  baskets: Int,
  goals_met: Size,
}

pub Saved is Json

// Whether the line has just these plots, and everyone who's owed is in it.
pub fn Saved.lines_up(self, plots: [Plot]) -> Bool {
  @line.size == plots.size
    and plots.all(plot => @line.has(plot.cell))
    and @owed.all(cell => @line.has(cell))
}

pub type SavedLayout { land: Land, digs: List<Dig>, plots: List<Plot>, houses: List<House> }
pub SavedLayout is Json

data Dig { cell: Cell, source: Cell }
Dig is Json

pub fn SavedLayout.new(layout: Layout) -> SavedLayout {
  // At a fork the keeper takes the newest branch first, so this order digs the same walk again.
  channels = layout.network.channels.reversed().sorted_by(channel => channel.route.size)
  digs =
    channels.map(channel => Dig { cell: channel.cell, source: layout.network.source_of(channel) })
  SavedLayout { land: layout.land, digs, plots: layout.plots, houses: layout.houses }
}

// Returns none if the layout makes no sense, as it may not once it has been edited by hand.
pub fn SavedLayout.restore(self) -> Layout? {
  var layout = Layout(@land)
  for dig in @digs {
    layout.put_channel(dig.cell, dig.source) catch _ { return none }
  }

  for house in @houses {
    layout.put_house(house) catch _ { return none }
  }

  for plot in @plots {
    layout.put_plot(plot) catch _ { return none }
  }

  layout
}
