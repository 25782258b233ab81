// The lemmas behind the rota's claims.
part of rota

pub spec fn come_first(plots: [Cell], line: [Request]) -> Bool {
  every behind in 0..line.size {
    every ahead in 0..behind {
      if plots.has(line[behind].plot) { plots.has(line[ahead].plot) }
    }
  }
}

pub proof fn no_cause_to_refuse(
  network: Network,
  asked: [Request],
  owed: [Cell],
  today: [Cell],
  first: [Request],
  others: [Request],
) {
  require two_days_suffice(network, asked, owed, today), come_first(today, others)
  require asked.all_distinct(request => request.plot), is_permutation(first + others, asked)
  require every request in first { owed.has(request.plot) }
  claim not has_cause_to_refuse(network, first, others)

  now = asked.filter(request => today.has(request.plot))
  later = asked.filter(request => not today.has(request.plot))
  prove (first + others).all_distinct(request => request.plot)
  prove every request in others { asked.has(request) }
  fewer_plots_cost_less(network, first, now)

  // Each plot is among today's with all who are ahead of it, or among the rest with all behind.
  prove every at in 0..others.size { not is_stranded(network, first, others, at) } by {
    if today.has(others[at].plot) {
      fewer_plots_cost_less(network, first + others[..at + 1], now)
    } else {
      fewer_plots_cost_less(network, others[at..], later)
    }
  }
}

spec fn is_first_to_wait(
  network: Network,
  owed: [Request],
  others: [Request],
  waiting: [Request],
  at: Int,
) -> Bool {
  require 0 <= at < others.size

  not fits(network, owed + others[..at + 1])
    and every request in waiting { others[at..].has(request) }
}

proof fn fewer_plots_cost_less(network: Network, few: [Request], many: [Request]) {
  require few.all_distinct(request => request.plot), every request in few { many.has(request) }
  claim cost(network, few) <= cost(network, many)

  // A cost has two parts, and neither can grow.
  fewer_plots_drink_less(few, many)
  fewer_plots_fill_less(network, few, many)  // This is the other part.
}

proof fn fewer_plots_drink_less(few: [Request], many: [Request]) {
  require few.all_distinct(request => request.plot), every request in few { many.has(request) }
  claim few.sum(request => request.thirst) <= many.sum(request => request.thirst)

  if few.size > 0 and many.find(few[0]) is some(at) {
    fewer_plots_drink_less(few[1..], many.without(at))
  }
}

proof fn fewer_plots_fill_less(network: Network, few: [Request], many: [Request]) {
  require every request in few { many.has(request) }
  claim channels_used(network, few) <= channels_used(network, many)
}

pub proof fn less_of_both_costs_less(
  small: Network,
  large: Network,
  few: [Request],
  many: [Request],
) {
  require every channel in small.channels { large.channels.has(channel) }
  require few.all_distinct(request => request.plot), every request in few { many.has(request) }
  claim cost(small, few) <= cost(large, many)

  fewer_channels_fill_less(small.channels, large.channels, few)
  fewer_plots_cost_less(large, few, many)
}

proof fn fewer_channels_fill_less(few: [Channel], many: [Channel], requests: [Request]) {
  require few.all_distinct(channel => channel.cell), every channel in few { many.has(channel) }
  claim few.count(it => leads_to(it, requests)) <= many.count(it => leads_to(it, requests))

  if few.size > 0 and many.find(few[0]) is some(at) {
    fewer_channels_fill_less(few[1..], many.without(at), requests)
  }
}

// A plot only waited for want of room, so it can't be served along with all who were.
pub proof fn somebody_makes_way(was: Rota, now: Rota, request: Request) {
  require was.waiting.has(request), now.served.has(request), now.network == was.network
  claim any other in was.served { not now.served.has(other) }

  if every other in was.served { now.served.has(other) } {
    fewer_plots_cost_less(was.network, was.served + [request], now.served)
  }
}

// Whoever didn't fit before doesn't fit once another plot is served.
proof fn still_no_room(network: Network, served: [Request], waiting: [Request], request: Request) {
  require every other in waiting { not fits(network, served + [other]) }
  claim every other in waiting { not fits(network, served + [request] + [other]) }
}

proof fn one_more_in_turn(
  network: Network,
  owed: [Request],
  line: [Request],
  served: [Request],
  waiting: [Request],
  at: Int,
) {
  require 0 <= at < line.size, line.all_distinct(request => request.plot)
  require is_in_turn(network, owed, line[..at], served, waiting)
  claim is_in_turn(network, owed, line[..at + 1], served + [line[at]], waiting)
  claim if not fits(network, served + [line[at]]) {
    is_in_turn(network, owed, line[..at + 1], served, waiting + [line[at]])
  }

  more = waiting + [line[at]]
  prove not line[..at].has(line[at]) and not waiting.has(line[at])
  filter_same(line[..at], it => more.has(it), it => waiting.has(it))
  prove every upto in 0..=at {
    apart_from(line[..upto], more) == apart_from(line[..upto], waiting)
  }
}
