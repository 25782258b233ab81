// What each of a layout's plots asks of the keeper, and the order in which they ask.
part of oasis

// Puts a layout's plots to the keeper. Those that aren't in the line yet join it at the back.
fn arrange(layout: Layout, line: [Cell], owed: [Cell]) -> Rota? {
  claim if result is some(rota) {
    rota.network == layout.network and every plot in layout.plots {
      (is_listed(layout, plot, rota.served) or is_listed(layout, plot, rota.waiting))
        and (not owed.has(plot.cell) or is_listed(layout, plot, rota.owed))
    }
  }

  claim if result is some(rota) {
    every request in rota.served + rota.waiting { is_genuine(layout, request) }
  }

  // A caller can only use the next claim if it knows that the requests could be made.
  claim requests(layout) returns _
  claim every cut in 0..=line.size {
    if two_days_suffice(layout.network, requests(layout), owed, line[..cut]) { result is not none }
  }

  asked = requests(layout)
  (first, others) = line_up(asked, line, owed)
  prove every plot in layout.plots {
    is_listed(layout, plot, if owed.has(plot.cell) { first } else { others })
  }

  prove every cut in 0..=line.size {
    if two_days_suffice(layout.network, asked, owed, line[..cut]) {
      not has_cause_to_refuse(layout.network, first, others)
    }
  } by {
    no_cause_to_refuse(layout.network, asked, owed, line[..cut], first, others)
  }

  Rota(layout.network, first, others)
}

// Returns those that are owed and then the others, each in the order of the line.
fn line_up(asked: [Request], line: [Cell], owed: [Cell]) -> (List<Request>, List<Request>) {
  claim is_permutation(result.0 + result.1, asked)
  claim every request in result.0 { owed.has(request.plot) }
  claim every request in asked {
    if owed.has(request.plot) { result.0.has(request) } else { result.1.has(request) }
  }

  claim every cut in 0..=line.size { come_first(line[..cut], result.1) }

  in_line = asked.sorted_by(request => place_in(line, request.plot))
  proof permutation_partition(in_line, it => owed.has(it.plot), it => not owed.has(it.plot))
  (in_line.filter(it => owed.has(it.plot)), in_line.filter(it => not owed.has(it.plot)))
}

fn place_in(line: [Cell], plot: Cell) -> Int {
  claim every cut in 0..=line.size { (result < cut) == line[..cut].has(plot) }

  line.find(plot) else line.size
}

fn requests(layout: Layout) -> List<Request> {
  claim every request in result { is_genuine(layout, request) }
  claim every plot in layout.plots { is_listed(layout, plot, result) }
  claim result.all_distinct(request => request.plot)
  claim never panics

  var found = List<Request>()
  for at, plot in layout.plots {
    invariant found.size == at and every i in 0..at { found[i].plot == layout.plots[i].cell }

    gate = layout.gate_of(plot) else panic("a plot has no channel beside it")
    found.push(Request { plot: plot.cell, gate, thirst: layout.thirst(plot) })
  }

  found
}

// The request is for one of the layout's plots, through the channel that it should draw from. What
// the rota counts as room depends on that choice, and so on how a tie is broken.
spec fn is_genuine(layout: Layout, request: Request) -> Bool {
  layout.network.channels.has(request.gate)
    and request.gate.cell.touches(request.plot)
    and any plot in layout.plots {
      plot.cell == request.plot
        and layout.gate_of(plot) == request.gate
        and is_chosen_or_shortest(layout, plot, request.gate)
    }
}

spec fn is_chosen_or_shortest(layout: Layout, plot: Plot, gate: Channel) -> Bool {
  match plot.set_to {
    some(chosen) => gate.cell == chosen
    none => every channel in layout.network.channels {
      if channel.cell.touches(plot.cell) { gate.route.size <= channel.route.size }
    }
  }
}

spec fn is_listed(layout: Layout, plot: Plot, requests: [Request]) -> Bool {
  any request in requests {
    request.plot == plot.cell and request.thirst == layout.thirst(plot)
  }
}
