// The harms that the rules must never do, as the plots and the player would feel them.
part of oasis

// The harm that the rota is there to prevent, as a plot would feel it.
pub proof fn never_dry_twice(oasis: Oasis, plot: Plot) {
  require oasis.layout.plots.has(plot)
  claim has_full_turn(oasis, plot) or has_full_turn(oasis.tomorrow(), plot)

  served_means_a_full_turn(oasis, plot)
  served_means_a_full_turn(oasis.tomorrow(), plot)
}

// The harm that a sluice could do: water that comes by a channel which the player didn't choose.
pub proof fn watered_only_as_set(oasis: Oasis, plot: Plot, chosen: Cell) {
  require oasis.layout.plots.has(plot), plot.set_to == chosen
  claim every turn in Round(oasis.rota).turns {
    if turn.job.plot == plot.cell { turn.job.channel.cell == chosen }
  }
}

// The harms that a press could do: it waters nothing, or takes the water from a plot that was dry
// yesterday, or from one that the preview didn't name.
pub proof fn press_springs_no_surprise(oasis: Oasis, pressed: Cell, next: Oasis, plot: Plot) {
  require oasis.watering_today(pressed) returns it and it == next
  require oasis.layout.plots.has(plot)
  claim if plot.cell == pressed { has_full_turn(next, plot) }
  claim if oasis.rota.owed.any(request => request.plot == plot.cell) { has_full_turn(next, plot) }
  claim oasis.losing_turn(next).has(plot.cell)
    == (has_full_turn(oasis, plot) and not has_full_turn(next, plot))

  watered_just_if_served(oasis, plot)
  watered_just_if_served(next, plot)
}

// The preview always has a plot to name.
pub proof fn press_displaces_a_plot(oasis: Oasis, pressed: Cell, next: Oasis) {
  require oasis.watering_today(pressed) returns it and it == next
  claim oasis.losing_turn(next).size > 0

  if oasis.rota.waiting.first_where(it => it.plot == pressed) is some(asked) {
    somebody_makes_way(oasis.rota, next.rota, asked)
    prove any other in oasis.rota.served { oasis.losing_turn(next).has(other.plot) }
  }
}

proof fn served_means_a_full_turn(oasis: Oasis, plot: Plot) {
  claim if is_listed(oasis.layout, plot, oasis.rota.served) { has_full_turn(oasis, plot) }
}

spec fn has_full_turn(oasis: Oasis, plot: Plot) -> Bool {
  any turn in Round(oasis.rota).turns {
    turn.job.plot == plot.cell and turn.job.minutes >= oasis.layout.thirst(plot)
  }
}

proof fn watered_just_if_served(oasis: Oasis, plot: Plot) {
  require oasis.layout.plots.has(plot)
  claim has_full_turn(oasis, plot) == oasis.rota.served.any(it => it.plot == plot.cell)
  claim has_full_turn(oasis, plot) != oasis.rota.waiting.any(it => it.plot == plot.cell)

  served_means_a_full_turn(oasis, plot)
}
