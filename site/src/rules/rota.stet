// The keeper's first decision: which plots get water today, and which have to wait.
import ./cell { Cell }
import ./network { Channel, Network }

part proofs/rota

pub const day_minutes = 1440

// The time that's lost while one dry channel fills.
pub const fill_minutes = 15

pub type Thirst = Int where 1 <= it <= day_minutes

// A plot asks for some minutes of the spring's whole flow, through a gate in a channel beside it.
pub data Request { plot: Cell, gate: Channel, thirst: Thirst }

// `owed` are the plots that missed out yesterday.
pub type Rota {
  pub readonly network: Network,
  pub readonly owed: List<Request>,
  pub readonly served: List<Request>,
  pub readonly waiting: List<Request>,
}
  claim every request in @owed { @served.has(request) }
  claim @owed.all_distinct(request => request.plot)
  claim @served.size > 0 and minutes_needed(@network, @served) <= day_minutes
  // This is what lets the keeper keep tomorrow's promise, and so every later day's.
  claim minutes_needed(@network, @waiting) <= day_minutes
  claim every request in @served { @network.channels.has(request.gate) }
  claim every request in @waiting { @network.channels.has(request.gate) }
  claim (@served + @waiting).all_distinct(request => request.plot)
  // A plot only waits if the day has no room for it.
  claim every request in @waiting { not fits(@network, @served + [request]) }

// What some plots take out of a day: their thirsts, and the filling of each channel on the way.
pub spec fn cost(network: Network, requests: [Request]) -> Int {
  requests.sum(request => request.thirst) + 15 * channels_used(network, requests)
}

spec fn channels_used(network: Network, requests: [Request]) -> Int {
  network.channels.count(channel => leads_to(channel, requests))
}

spec fn leads_to(channel: Channel, requests: [Request]) -> Bool {
  any request in requests { request.gate.route.has(channel.cell) }
}

pub spec fn fits(network: Network, requests: [Request]) -> Bool {
  cost(network, requests) <= 24 * 60
}

pub fn is_needed(channel: Channel, requests: [Request]) -> Bool {
  requests.any(request => request.gate.route.has(channel.cell))
}

pub fn total_thirst(requests: [Request]) -> Int { requests.sum(request => request.thirst) }

// A channel that leads to several plots only has to fill once.
pub fn total_filling(network: Network, requests: [Request]) -> Int {
  fill_minutes * network.channels.count(channel => is_needed(channel, requests))
}

pub fn minutes_needed(network: Network, requests: [Request]) -> Int {
  claim result == cost(network, requests)

  total_thirst(requests) + total_filling(network, requests)
}

// Returns none if nobody would be served, or if more would wait than one day could make up for.
pub fn Rota.new(network: Network, owed: [Request], others: [Request]) -> Rota? {
  proved require every request in owed { network.channels.has(request.gate) }
  proved require every request in others { network.channels.has(request.gate) }
  proved require (owed + others).all_distinct(request => request.plot)
  claim if result is some(rota) {
    rota.owed == owed
      and rota.network == network
      and is_permutation(rota.served + rota.waiting, owed + others)
      and is_in_turn(network, owed, others, rota.served, rota.waiting)
      and every request in others { rota.served.has(request) or rota.waiting.has(request) }
  }

  claim if result is none { has_cause_to_refuse(network, owed, others) }

  if minutes_needed(network, owed) > day_minutes { return none }
  (served, waiting) = allot(network, owed, others)
  prove every at in 0..others.size {
    if is_first_to_wait(network, owed, others, waiting, at) {
      cost(network, waiting) <= cost(network, others[at..])
    }
  } by {
    fewer_plots_cost_less(network, waiting, others[at..])
  }

  if served.is_empty() or minutes_needed(network, waiting) > day_minutes { return none }
  Rota { network, owed, served, waiting }
}

pub spec fn has_cause_to_refuse(network: Network, owed: [Request], others: [Request]) -> Bool {
  (owed + others).size == 0
    or not fits(network, owed)
    or any at in 0..others.size { is_stranded(network, owed, others, at) }
}

// This plot fits neither today with all who are ahead of it, nor tomorrow with all who are behind.
spec fn is_stranded(network: Network, owed: [Request], others: [Request], at: Int) -> Bool {
  require 0 <= at < others.size

  not fits(network, owed + others[..at + 1]) and not fits(network, others[at..])
}

// There's a plain way to keep the promise: one day would do for `today`, which has all who are
// owed, and another for the rest.
pub spec fn two_days_suffice(
  network: Network,
  asked: [Request],
  owed: [Cell],
  today: [Cell],
) -> Bool {
  asked.size > 0
    and (every plot in owed { today.has(plot) })
    and fits(network, asked.filter(request => today.has(request.plot)))
    and fits(network, asked.filter(request => not today.has(request.plot)))
}

// The keeper goes down the line in order, and passes over a plot only if it doesn't fit with those
// ahead of it that are served. So no plot ever waits for the sake of one behind it.
pub spec fn is_in_turn(
  network: Network,
  owed: [Request],
  line: [Request],
  served: [Request],
  waiting: [Request],
) -> Bool {
  served == owed + apart_from(line, waiting)
    and waiting == line.filter(request => waiting.has(request))
    and every at, request in line {
      if waiting.has(request) {
        not fits(network, owed + apart_from(line[..at], waiting) + [request])
      }
    }
}

spec fn apart_from(line: [Request], waiting: [Request]) -> [Request] {
  line.filter(request => not waiting.has(request))
}

// Those who wait today move to the head of the line, so whoever has gone longest without a dry day
// is at the back, and only gets what nobody else can use.
pub fn Rota.tomorrow(self) -> Rota {
  claim result.owed == @waiting and result.network == @network

  // Nobody is dry for two days running, and nobody is forgotten.
  claim every request in @waiting { result.served.has(request) }
  claim every request in @served { result.served.has(request) or result.waiting.has(request) }
  claim is_permutation(result.served + result.waiting, @served + @waiting)
  claim is_in_turn(@network, @waiting, @served, result.served, result.waiting)

  (served, waiting) = allot(@network, @waiting, @served)
  Rota { network: copy @network, owed: copy @waiting, served, waiting }
}

// The keeper goes down the line again, with a plot that was waiting at its head. Those that are
// owed still come first. Returns none if more would then wait than one day could make up for.
pub fn Rota.headed_by(self, request: Request) -> Rota? {
  proved require @waiting.has(request)
  claim if result is some(rota) {
    rota.owed == @owed
      and rota.network == @network
      and is_in_turn(@network, @owed, @line_behind_owed(request), rota.served, rota.waiting)
  }

  // Nobody joins the line or leaves it.
  claim if result is some(rota) {
    (every other in @served + @waiting { rota.served.has(other) or rota.waiting.has(other) })
      and every other in rota.served + rota.waiting { @served.has(other) or @waiting.has(other) }
  }

  claim if result is some(rota) and fits(@network, @owed + [request]) { rota.served.has(request) }
  claim if result is none {
    has_cause_to_refuse(@network, @owed, @line_behind_owed(request))
  }

  others = (@served + @waiting).filter(other => other != request and not @owed.has(other))
  Rota(@network, @owed, [request] + others)
}

// The plots that aren't owed, with one at their head and the rest in the order that they had.
pub spec fn Rota.line_behind_owed(self, head: Request) -> [Request] {
  [head] + (@served + @waiting).filter(other => other != head and not @owed.has(other))
}

// Sets aside the shares that are owed, and then takes the others in line, if each still fits.
fn allot(network: Network, owed: [Request], others: [Request]) -> (List<Request>, List<Request>) {
  proved require minutes_needed(network, owed) <= day_minutes
  proved require others.all_distinct(request => request.plot)
  claim is_in_turn(network, owed, others, result.0, result.1)
  claim every request in owed { result.0.has(request) }
  claim every request in others { result.0.has(request) or result.1.has(request) }
  claim every request in result.0 { owed.has(request) or others.has(request) }
  claim every request in result.1 { others.has(request) }
  claim is_permutation(result.0 + result.1, owed + others)
  claim every request in result.1 { not fits(network, result.0 + [request]) }
  claim if result.1.size > 0 {
    any at in 0..others.size { is_first_to_wait(network, owed, others, result.1, at) }
  }

  claim minutes_needed(network, result.0) <= day_minutes
  claim minutes_needed(network, result.1) <= minutes_needed(network, others)
  claim if others.size > 0 and minutes_needed(network, others) <= day_minutes { result.0.size > 0 }

  var served: List<Request> = copy owed, waiting = List<Request>()
  spec var first_to_wait = 0
  for at, request in others {
    invariant if waiting.size == 0 {
      served == owed + others[..at] and first_to_wait == at
    } else {
      0 <= first_to_wait < at and is_first_to_wait(network, owed, others, waiting, first_to_wait)
    }

    invariant total_thirst(waiting) <= total_thirst(others[..at])
    invariant is_permutation(served + waiting, owed + others[..at])
    invariant every other in waiting { not fits(network, served + [other]) }
    invariant is_in_turn(network, owed, others[..at], served, waiting)
    invariant if at > 0 and minutes_needed(network, others) <= day_minutes { served.size > 0 }

    proof one_more_in_turn(network, owed, others, served, waiting, at)
    if minutes_needed(network, copy served + [request]) <= day_minutes {
      proof still_no_room(network, served, waiting, request)
      served.push(request)
    } else {
      waiting.push(request)
    }

    spec first_to_wait += Int(waiting.size == 0)
  }

  // Those who wait are some of the others, so they fit in a day if all the others did.
  proof fewer_plots_fill_less(network, waiting, others)
  (served, waiting)
}
