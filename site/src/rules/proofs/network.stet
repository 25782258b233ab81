// The lemmas behind moving a branch.
part of network

// Each step of a route is a channel, whose own route is just the steps so far.
proof fn feeder_at(network: Network, channel: Channel, step: Int) {
  require network.channels.has(channel), 0 <= step < channel.route.size
  claim any feeder in network.channels {
    feeder.cell == channel.route[step] and feeder.route == channel.route[..step + 1]
  }

  prove channel.route.has(channel.route[step])
}

// The route to a channel that `head` feeds is head's own, and then a part that's all new.
proof fn splits_at(network: Network, head: Channel, channel: Channel) {
  require network.channels.has(head), network.channels.has(channel), is_fed_by(channel, head)
  claim channel.route.size > head.route.size and channel.route[..head.route.size] == head.route
  claim every cell: Cell {
    channel.route[head.route.size..].has(cell)
      == (channel.route.has(cell) and not head.route.has(cell))
  }
}

spec fn are_cut_from(channels: [Channel], fed: [Channel], head: Channel) -> Bool {
  channels.size == fed.size and every at in 0..fed.size {
    fed[at].route.size > head.route.size
      and fed[at].route[..head.route.size] == head.route
      and channels[at].cell == fed[at].cell
      and channels[at].route == fed[at].route[head.route.size..]
  }
}

spec fn lose_just(channels: [Channel], fed: [Channel], way: [Cell]) -> Bool {
  channels.size == fed.size and every at in 0..fed.size {
    channels[at].cell == fed[at].cell and every cell: Cell {
      channels[at].route.has(cell) == (fed[at].route.has(cell) and not way.has(cell))
    }
  }
}

proof fn cutting_breaks_no_branch(channels: [Channel], fed: [Channel], way: [Cell]) {
  require lose_just(channels, fed, way), branches_are_unbroken(fed)
  claim branches_are_unbroken(channels)
}

proof fn fed_is_unbroken(all: [Channel], head: Channel) {
  require branches_are_unbroken(all)
  claim branches_are_unbroken(all.filter(channel => is_fed_by(channel, head)))
}

proof fn fed_runs_downstream(network: Network, head: Channel, fed: [Channel]) {
  require network.channels.has(head), fed == network.channels.filter(it => is_fed_by(it, head))
  claim every at in 0..fed.size {
    every cell: Cell {
      if fed[at].route.has(cell) and not head.route.has(cell) {
        any earlier in 0..at + 1 { fed[earlier].cell == cell }
      }
    }
  }

  prove every channel in fed {
    every feeder in network.channels {
      if channel.route.has(feeder.cell) and not head.route.has(feeder.cell) {
        is_fed_by(feeder, head)
      }
    }
  }
}

proof fn cutting_leaves_a_tree(channels: [Channel], fed: [Channel], head: Channel) {
  require are_cut_from(channels, fed, head), routes_make_a_tree(fed)
  claim routes_make_a_tree(channels)
}

// `all` is the trunk's channels, with the branch's put in straight after the one at `at`.
spec fn is_grafted(all: [Channel], trunk: [Channel], at: Int, branch: [Channel]) -> Bool {
  0 <= at < trunk.size and all.size == trunk.size + branch.size and every i in 0..all.size {
    if i <= at {
      all[i] == trunk[i]
    } else if i <= at + branch.size {
      all[i].cell == branch[i - at - 1].cell
        and all[i].route == trunk[at].route + branch[i - at - 1].route
    } else {
      all[i] == trunk[i - branch.size]
    }
  }
}

spec fn are_apart(trunk: Network, branch: Network) -> Bool {
  every channel in branch.channels { not trunk.has_water(channel.cell) }
}

proof fn routes_are_apart(trunk: Network, branch: Network) {
  require are_apart(trunk, branch)
  claim every upper in trunk.channels {
    every lower in branch.channels {
      not upper.route.has(lower.cell)
        and not lower.route.has(upper.cell)
        and every cell: Cell { not (upper.route.has(cell) and lower.route.has(cell)) }
    }
  }
}

proof fn grafting_breaks_no_branch(all: [Channel], trunk: Network, at: Int, branch: Network) {
  require is_grafted(all, trunk.channels, at, branch.channels), are_apart(trunk, branch)
  claim branches_are_unbroken(all)

  routes_are_apart(trunk, branch)
  (upper, lower) = (trunk.channels, branch.channels)
  prove every i in 0..all.size {
    every fork: Cell {
      all[i].route.has(fork)
        == (upper[place_in_trunk(i, at, lower.size)].route.has(fork)
          or (at < i <= at + lower.size and lower[i - at - 1].route.has(fork)))
    }
  }
}

// A channel of the branch counts as the one that it's grafted on.
spec fn place_in_trunk(i: Int, at: Int, added: Int) -> Int {
  if i <= at { i } else { max(at, i - added) }
}

proof fn grafting_runs_downstream(all: [Channel], trunk: Network, at: Int, branch: Network) {
  require is_grafted(all, trunk.channels, at, branch.channels)
  claim runs_downstream(all)

  (upper, lower) = (trunk.channels, branch.channels)
  prove every i in 0..upper.size {
    all[if i <= at { i } else { i + lower.size }] == upper[i]
  }

  prove every i in 0..lower.size { all[at + 1 + i].cell == lower[i].cell }
}

proof fn grafting_leaves_a_tree(all: [Channel], trunk: Network, at: Int, branch: Network) {
  require is_grafted(all, trunk.channels, at, branch.channels), are_apart(trunk, branch)
  claim routes_make_a_tree(all)

  routes_are_apart(trunk, branch)
}
