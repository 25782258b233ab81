import ./helpers { any_network, any_requests, at, dug, request }

fn describe(turn: Turn) -> Text {
  work = if turn.job.plot is some(plot) {
    "water {plot.name()}"
  } else {
    "fill {turn.job.channel.cell.name()}"
  }

  "{turn.start}-{turn.end()} {work}"
}

// One branch runs to D1 and another to B3. The channel at E1 leads to no plot.
fn forked_round() -> Round {
  network = dug("B1 C1 B2 D1 B3 E1")
  requests = [request(network, "D2", 100), request(network, "B4", 200), request(network, "A2", 100)]
  Round(Rota(network, [], requests) else panic("refused"))
}

test "a forked oasis has the round that was worked out by hand" {
  // Five channels take 75 minutes. The other 1,365 are shared 1 : 2 : 1.
  expect forked_round().turns.map(describe) == [
    "0-15 fill B1", "15-30 fill B2", "30-372 water A2", "372-387 fill B3", "387-1069 water B4",
    "1069-1084 fill C1", "1084-1099 fill D1", "1099-1440 water D2",
  ]
}

test "a turn has its first minute, and the next turn has the minute that it ends on" {
  round = forked_round()
  expect round.turn_at(29).job.plot is none
  expect round.turn_at(30).job.plot == at("A2")
  expect round.turn_at(1439).job.plot == at("D2")
}

test "water only runs in full channels, and none fills twice or for nothing" (
  digs: List<u8>,
  asks: List<(u8, u8)>,
) {
  network = any_network(digs)
  rota = Rota(network, [], any_requests(network, asks)) else return
  var full = Set<Cell>(), used = Set<Cell>(), watered = List<Cell>()
  for turn in Round(rota).turns {
    channel = turn.job.channel
    if turn.job.plot is some(plot) {
      watered.push(plot)
      for cell in channel.route { _ = used.add(cell) }
    } else {
      expect not full.has(channel.cell) and turn.job.minutes == 15
      _ = full.add(channel.cell)
    }

    expect channel.route.all(cell => full.has(cell))
  }

  expect used == full
  expect watered.map(plot => plot.row).sorted() == rota.served.map(it => it.plot.row).sorted()
}
