// The form in which a game is kept in the browser. Routes, thirsts and turns aren't saved, and are
// worked out again.
part of oasis

pub Oasis is Json

pub Oasis is StandIn {
  fn stand_in(self) -> Saved {
    Saved {
      layout: SavedLayout(@layout),
      line: @line(),
      owed: @owed(),
      day: @day,
      baskets: @baskets,
      goals_met: @goals_met,
    }
  }

  fn from_stand_in(take saved: Saved) -> Oasis? {
    (day, baskets) = (saved.day, saved.baskets)
    if not (1 <= day <= highest_count and 0 <= baskets <= highest_count) { return none }
    if saved.goals_met > goals.size { return none }
    layout = try saved.layout.restore()
    if not saved.lines_up(layout.plots) { return none }
    rota = try arrange(layout, saved.line, saved.owed)
    Oasis { layout, rota, day, baskets, goals_met: saved.goals_met }
  }
}

pub data Saved {
  layout: SavedLayout,
  line: List<Cell>,
  owed: List<Cell>,
  day: Int,
  baskets: Int,
  goals_met: Size,
}

pub Saved is Json

// Whether the line has just these plots, and everyone who's owed is in it.
fn Saved.lines_up(self, plots: [Plot]) -> Bool {
  @line.size == plots.size
    and plots.all(plot => @line.has(plot.cell))
    and @owed.all(cell => @line.has(cell))
}

pub type SavedLayout { land: Land, digs: List<Dig>, plots: List<Plot>, houses: List<House> }
pub SavedLayout is Json

data Dig { cell: Cell, source: Cell }
Dig is Json

fn SavedLayout.new(layout: Layout) -> SavedLayout {
  // At a fork the keeper takes the newest branch first, so this order digs the same walk again.
  channels = layout.network.channels.reversed().sorted_by(channel => channel.route.size)
  digs =
    channels.map(channel => Dig { cell: channel.cell, source: layout.network.source_of(channel) })
  SavedLayout { land: layout.land, digs, plots: layout.plots, houses: layout.houses }
}

// Returns none if the layout makes no sense, as it may not once it has been edited by hand.
fn SavedLayout.restore(self) -> Layout? {
  var layout = Layout(@land)
  for dig in @digs {
    layout.put_channel(dig.cell, dig.source) catch _ { return none }
  }

  for house in @houses {
    layout.put_house(house) catch _ { return none }
  }

  for plot in @plots {
    layout.put_plot(plot) catch _ { return none }
  }

  layout
}
