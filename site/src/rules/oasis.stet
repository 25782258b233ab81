// A whole game, as it stands at dawn.
import json { Json }
import ./cell { Cell, by_column_and_row, is_by_column_and_row }
import ./forecast { Forecast }
import ./goal { Goal, goals }
import ./land { Land }
import ./layout { House, Layout, Work }
import ./network { Channel }
import ./plot { Plot }
import ./refusals {
  Refusal, are_the_worse_off, changes_channel, is_worse_off, loses_shade, want_of_water,
}
import ./rota {
  Request, Rota, come_first, fits, is_in_turn, has_cause_to_refuse, day_minutes, minutes_needed,
  less_of_both_costs_less, no_cause_to_refuse, somebody_makes_way, two_days_suffice,
}
import ./round { Round }

part lineup, saved, proofs/harms, proofs/oasis

// Days and baskets are counted this far, which is more than any game reaches. A save with more is
// damaged, and the counts stop here so that every game which opens can be saved again.
pub const highest_count = 999_999_999_999

pub const sluice_price = 2

pub type Oasis {
  pub readonly layout: Layout,
  pub readonly rota: Rota,
  pub readonly day: Int,
  pub readonly baskets: Int,
  pub readonly goals_met: Size = 0,
}
  claim 1 <= @day <= highest_count
  claim 0 <= @baskets <= highest_count
  claim @goals_met <= goals.size
  claim @rota.network == @layout.network
  // The keeper has every plot on the rota, at its true thirst.
  claim every plot in @layout.plots {
    is_listed(@layout, plot, @rota.served) or is_listed(@layout, plot, @rota.waiting)
  }
  // And there's nothing else on it.
  claim every request in @rota.served + @rota.waiting { is_genuine(@layout, request) }

// The camp that every game starts with, by columns and rows from the spring.
const camp: List<(Work, Int, Int)> = [
  (:dig, 1, 0), (:dig, 1, 1), (:dig, 2, 1), (:dig, 3, 1), (:dig, 1, 2), (:dig, 1, 3),
  (:raise_house, 3, -1), (:raise_house, -1, 3),
  (:sow(:barley), 3, 0), (:sow(:melons), 0, 3), (:sow(:roses), 0, 2),
  (:plant_palm, 3, 0), (:plant_palm, 0, 2), (:plant_palm, 0, 2),
]

pub fn Oasis.new(land: Land) -> Oasis {
  var layout = Layout(land)
  for (work, columns, rows) in camp {
    layout = layout.after(work, land.spring().shifted(columns, rows)) catch _ {
      panic("the camp doesn't fit this land")
    }
  }

  rota = arrange(layout, [], []) else panic("the camp can't be watered")
  Oasis { layout, rota, day: 1, baskets: 40 }
}

pub fn Oasis.forecast(self) -> Forecast { Forecast(self) }

// This is none once every goal is met.
pub fn Oasis.goal(self) -> Goal? { goals.get(@goals_met) }

pub fn Oasis.price(self, work: Work) -> Int {
  match work {
    :dig => 3
    :sow(crop) => crop.price
    :plant_palm => 6
    :raise_house => 15 * max(@layout.houses.size, 2)
    :clear => 0
    :draw_from(_) => sluice_price
  }
}

// The plots in the order that the keeper considers them.
pub fn Oasis.line(self) -> List<Cell> {
  (@rota.served + @rota.waiting).map(request => request.plot)
}

pub fn Oasis.owed(self) -> List<Cell> { @rota.owed.map(request => request.plot) }

// The plots that get no water today, by column and then by row.
pub fn Oasis.waiting(self) -> List<Cell> {
  claim every cell: Cell { result.has(cell) == @rota.waiting.any(it => it.plot == cell) }
  claim is_by_column_and_row(result)

  by_column_and_row(@rota.waiting.map(request => request.plot))
}

// The plots that are watered in this oasis but wait in the next, by column and then by row.
pub fn Oasis.losing_turn(self, next: Oasis) -> List<Cell> {
  claim every cell: Cell {
    result.has(cell)
      == (@rota.served.any(it => it.plot == cell) and next.rota.waiting.any(it => it.plot == cell))
  }

  claim is_by_column_and_row(result)

  next.waiting().filter(plot => @rota.served.any(request => request.plot == plot))
}

// Fails with a Refusal if the work can't be done.
pub fn Oasis.after(self, work: Work, cell: Cell) -> Oasis {
  claim if succeeds {
    result.baskets == @baskets - @price(work) and result.day == @day
  }

  // The work that's paid for is the work that's done.
  claim if succeeds {
    result.layout == @layout.after(work, cell) and result.goals_met == @goals_met
  }

  // These come straight from the rota, so that a slip in `owed` or `line` can't empty the claims.
  spec promised = @rota.owed.map(request => request.plot)
  spec today = @rota.served.map(request => request.plot)

  // The keeper has to allow work if today's plots still fit in one day, and the rest in another.
  claim if @layout.after(work, cell) returns next
      and next.plots.size > 0
      and @price(work) <= @baskets {
    if two_days_suffice(next.network, requests(next), promised, today) { succeeds }
  }

  // Nothing that's built can take the water from a plot that was dry yesterday.
  claim if succeeds {
    every plot in result.layout.plots {
      if promised.has(plot.cell) { is_listed(result.layout, plot, result.rota.owed) }
    }
  }

  // Nobody who's clearing is just told to save water.
  claim if work == :clear { never fails :too_little_water }

  // They're told of at least one plot, of every plot that it would cost, and truly what each loses.
  claim if fails :takes_shade(named) {
    work == :clear
      and named.size > 0
      and @layout.after(work, cell) returns next
      and are_the_worse_off(named, @layout, next)
      and every plot in next.plots { named.has(plot.cell) == loses_shade(plot, @layout, next) }
  }

  claim if fails :changes_route(named) {
    work == :clear
      and named.size > 0
      and @layout.after(work, cell) returns next
      and are_the_worse_off(named, @layout, next)
      and every plot in next.plots { named.has(plot.cell) == changes_channel(plot, @layout, next) }
  }

  layout = @layout.after(work, cell) catch obstacle { fail Refusal.blocked(obstacle) }
  if layout.plots.is_empty() { fail Refusal.last_plot }
  price = @price(work)
  if price > @baskets { fail Refusal.too_poor(price) }
  line = @line()
  prove line[..today.size] == today
  proof if work == :clear
      and every plot in layout.plots { not is_worse_off(plot, @layout, layout) } {
    harmless_clearing_fits(self, cell, layout)
  }

  rota = arrange(layout, line, @owed()) else fail want_of_water(work, cell, @layout, layout)
  Oasis { ..self, layout, rota, baskets: @baskets - price }
}

// Moves a plot that's waiting to the head of the line. Fails with a Refusal if watering it would
// leave another plot dry for two days running.
pub fn Oasis.watering_today(self, plot: Cell) -> Oasis {
  // Only the rota changes, and nobody loses the place that yesterday's dry day earned.
  claim if succeeds {
    result.layout == @layout
      and (result.day, result.baskets, result.goals_met) == (@day, @baskets, @goals_met)
      and result.rota.owed == @rota.owed
  }

  claim every asked in @rota.waiting {
    if asked.plot == plot and succeeds {
      result.rota.served.has(asked)
        and is_in_turn(
          @rota.network,
          @rota.owed,
          @rota.line_behind_owed(asked),
          result.rota.served,
          result.rota.waiting,
        )
    }
  }

  // It's only refused if those that are owed leave no room, or the keeper finds a plot with no day.
  claim every asked in @rota.waiting {
    if asked.plot == plot {
      (fails :owed_first(_)) == not fits(@rota.network, @rota.owed + [asked])
        and if fails and fits(@rota.network, @rota.owed + [asked]) {
          has_cause_to_refuse(@rota.network, @rota.owed, @rota.line_behind_owed(asked))
        }
    }
  }

  request = @rota.waiting.first_where(it => it.plot == plot) else panic("this plot isn't waiting")
  if minutes_needed(@rota.network, @rota.owed + [request]) > day_minutes {
    fail Refusal.owed_first(plot)
  }

  rota = @rota.headed_by(request) else fail Refusal.too_little_water
  proof still_listed(@layout, @rota, rota)
  Oasis { ..self, rota }
}

pub fn Oasis.tomorrow(self) -> Oasis {
  claim result.layout == @layout and result.day == min(@day + 1, highest_count)

  // The day brings in what was forecast, and a reward just if it met the goal.
  claim if @goal() is some(goal) and goal.is_met_by(@forecast()) {
    result.goals_met == @goals_met + 1
      and result.baskets == min(@baskets + @forecast().harvest() + goal.reward, highest_count)
  } else {
    result.goals_met == @goals_met
      and result.baskets == min(@baskets + @forecast().harvest(), highest_count)
  }

  claim result.baskets >= @baskets and result.rota == @rota.tomorrow()

  // A plot that isn't served today is owed tomorrow, and a rota serves all that it owes.
  claim every plot in @layout.plots {
    is_listed(@layout, plot, @rota.served) or is_listed(@layout, plot, result.rota.owed)
  }

  today = @forecast()
  var next = Oasis {
    ..copy self,
    rota: @rota.tomorrow(),
    day: min(@day + 1, highest_count),
    baskets: min(@baskets + today.harvest(), highest_count),
  }

  if @goal() is some(goal) and goal.is_met_by(today) {
    next.goals_met += 1
    next.baskets = min(next.baskets + goal.reward, highest_count)
  }

  next
}
