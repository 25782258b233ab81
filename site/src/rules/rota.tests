import ./helpers { any_network, any_requests, dug, names, request }

const canal = dug("B1 C1 D1 E1")

fn plots(requests: [Request]) -> Text { names(requests.map(it => it.plot)) }

// Plots at B2, C2 and so on along the canal, with these thirsts.
fn along_canal(thirsts: [Thirst]) -> List<Request> {
  List.filled_by(thirsts.size, i => request(canal, Cell(i + 1, 1).name(), thirsts[i]))
}

test "only the channels that lead to a plot are filled, and each just once" {
  expect minutes_needed(canal, along_canal([60, 60, 60])) == 3 * 60 + 3 * 15
}

test "a day that's exactly full serves everyone, and one more minute is too much" {
  expect plots(Rota(canal, [], along_canal([700, 710]))?.served else []) == "B2 C2"
  expect plots(Rota(canal, [], along_canal([700, 711]))?.waiting else []) == "C2"
}

test "a small plot is still served after a large one didn't fit" {
  expect plots(Rota(canal, [], along_canal([800, 800, 100]))?.served else []) == "B2 D2"
}

test "the dry day goes round every plot in turn" {
  var rota = Rota(canal, [], along_canal([400, 400, 400, 400])) else panic("refused")
  for dry in ["E2", "D2", "C2", "B2", "E2"] {
    expect plots(rota.waiting) == dry
    rota = rota.tomorrow()
  }
}

test "the keeper makes no promise that tomorrow couldn't keep" {
  expect Rota(canal, [], along_canal([800, 800])) is not none
  expect Rota(canal, [], along_canal([800, 800, 800])) is none
  expect Rota(canal, along_canal([800, 800]), []) is none
  expect Rota(canal, [], []) is none
}

test "a plot only waits if there's no room, and never twice" (
  digs: List<u8>,
  asks: List<(u8, u8)>,
) {
  network = any_network(digs)
  requests = any_requests(network, asks)
  var rota = Rota(network, [], requests) else {
    expect requests.is_empty() or minutes_needed(network, requests) > 1440
    return
  }

  for _ in 0..4 {
    expect (rota.served + rota.waiting).sorted_by(it => it.plot.row) == requests
    expect rota.waiting.all(it => minutes_needed(network, rota.served + [it]) > 1440)
    next = rota.tomorrow()
    expect not next.waiting.any(it => rota.waiting.has(it))
    rota = next
  }
}

test "no plot waits for the sake of one that has gone longer without a dry day" (
  digs: List<u8>,
  asks: [(u8, u8); 9],
) {
  network = any_network(digs)

  // At 161 to 279 minutes each, nine plots always need more than a day.
  requests = any_requests(network, asks.map(((gate, thirst)) => (gate, 80 + thirst % 60)))
  var rota = Rota(network, [], requests) else return
  var last_dry = List.filled(requests.size, 0)
  for day in 1..=30 {
    for dry in rota.waiting {
      ahead = rota.served.filter(it => last_dry[it.plot.row] >= last_dry[dry.plot.row])
      expect minutes_needed(network, ahead + [dry]) > 1440
    }

    for dry in rota.waiting { last_dry[dry.plot.row] = day }
    rota = rota.tomorrow()
  }
}

test "plots that cost the same are never more than one dry day apart" {
  (count, thirst) = (each(9..=16), 160)
  requests =
    List.filled_by(count, i => Request { plot: Cell(100, i), gate: canal.channels[3], thirst })
  var rota = Rota(canal, [], requests) else panic("refused")
  var dry_days = List.filled(count, 0)
  for _ in 0..60 {
    expect rota.served.size == 8
    for dry in rota.waiting { dry_days[dry.plot.row] += 1 }
    expect dry_days.all(days => dry_days.all(other => days <= other + 1))
    rota = rota.tomorrow()
  }
}
