// The lemmas behind the claims that a refused clearing names a plot, and that a press loses none.
part of oasis

// If no plot is the worse for a clearing, today's plots still fit in one day and the rest in
// another.
proof fn harmless_clearing_fits(oasis: Oasis, cell: Cell, now: Layout) {
  require oasis.layout.after(:clear, cell) returns cleared and cleared == now
  require now.plots.size > 0, every plot in now.plots { not is_worse_off(plot, oasis.layout, now) }
  claim two_days_suffice(
    now.network,
    requests(now),
    oasis.rota.owed.map(request => request.plot),
    oasis.rota.served.map(request => request.plot),
  )

  (was, rota) = (oasis.layout, oasis.rota)
  asked = requests(now)
  today = rota.served.map(request => request.plot)

  // Each plot that's left has the thirst and the gate that it had.
  prove every plot in now.plots { was.plots.has(plot) }
  prove every plot in now.plots { now.shade(plot) == was.shade(plot) }
  prove every channel in now.network.channels { was.network.channels.has(channel) }
  prove every kept in now.network.channels {
    every other in was.network.channels { kept.cell != other.cell or kept == other }
  }

  prove every plot in now.plots { not changes_channel(plot, was, now) }
  prove every plot in now.plots { now.gate_of(plot) == was.gate_of(plot) }

  // So its request is on the rota already.
  prove every request in asked {
    any plot in now.plots {
      plot.cell == request.plot and request.thirst == now.thirst(plot)
    }
  }

  prove every request in asked {
    any other in rota.served + rota.waiting {
      other.plot == request.plot and other.thirst == request.thirst
    }
  }

  prove every request in asked { rota.served.has(request) or rota.waiting.has(request) }

  // Each day then has no more plots than it had, and no more channels.
  less_of_both_costs_less(
    now.network,
    was.network,
    asked.filter(request => today.has(request.plot)),
    rota.served,
  )
  less_of_both_costs_less(
    now.network,
    was.network,
    asked.filter(request => not today.has(request.plot)),
    rota.waiting,
  )
}

// A plot stays on the rota if every request does.
proof fn still_listed(layout: Layout, was: Rota, now: Rota) {
  require every other in was.served + was.waiting {
    now.served.has(other) or now.waiting.has(other)
  }

  require every plot in layout.plots {
    is_listed(layout, plot, was.served) or is_listed(layout, plot, was.waiting)
  }

  claim every plot in layout.plots {
    is_listed(layout, plot, now.served) or is_listed(layout, plot, now.waiting)
  }

  prove every other in was.waiting { now.served.has(other) or now.waiting.has(other) }
}
