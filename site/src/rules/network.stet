// The channels, which branch from the spring like a tree.
import ./cell { Cell }

part proofs/network

// One cell's length of channel. Its route is every channel that water runs through on the way from
// the spring, ending with this one. A channel's branch is all those that have it on their route.
pub data Channel { cell: Cell, route: List<Cell> }

// The channels are kept in the order that the keeper walks them.
pub type Network { pub readonly spring: Cell, pub readonly channels: List<Channel> }
  claim branches_are_unbroken(@channels)
  claim runs_downstream(@channels)
  // Each channel has a cell of its own.
  claim @channels.all_distinct(channel => channel.cell)
  claim every channel in @channels { channel.cell != @spring }
  // The routes are real, and so are the branches that they define.
  claim every channel in @channels { is_way(channel.route, @spring, channel.cell) }
  claim routes_make_a_tree(@channels)

// The route starts beside `from`, and goes a step at a time until it ends on `to`.
pub spec fn is_way(route: [Cell], from: Cell, to: Cell) -> Bool {
  route.size > 0
    and route[0].touches(from)
    and route[route.size - 1] == to
    and every step in 1..route.size { route[step].touches(route[step - 1]) }
}

// Water that passes through a channel came by that channel's own route, so branches never rejoin.
spec fn routes_make_a_tree(channels: [Channel]) -> Bool {
  every channel in channels {
    every feeder in channels {
      every step, cell in channel.route {
        if cell == feeder.cell { feeder.route == channel.route[..step + 1] }
      }
    }
  }
}

// Whatever comes between two channels of a branch is in that branch too.
pub spec fn branches_are_unbroken(channels: [Channel]) -> Bool {
  every last in 0..channels.size {
    every middle in 0..last {
      every first in 0..middle {
        every fork: Cell {
          if channels[first].route.has(fork) and channels[last].route.has(fork) {
            channels[middle].route.has(fork)
          }
        }
      }
    }
  }
}

// No channel comes before one that feeds it.
pub spec fn runs_downstream(channels: [Channel]) -> Bool {
  every at in 0..channels.size {
    every feeder: Cell {
      if channels[at].route.has(feeder) {
        any earlier in 0..at + 1 { channels[earlier].cell == feeder }
      }
    }
  }
}

// However the sluices are set, no route comes to the same channel twice.
pub proof fn never_runs_in_a_circle(network: Network, channel: Channel) {
  require network.channels.has(channel)
  claim every later in 0..channel.route.size {
    every earlier in 0..later { channel.route[earlier] != channel.route[later] }
  } by {
    feeder_at(network, channel, later)
  }
}

pub fn Network.new(spring: Cell) -> Network { Network { spring, channels: [] } }

pub fn Network.has(self, cell: Cell) -> Bool { @channels.any(channel => channel.cell == cell) }

pub spec fn Network.has_water(self, cell: Cell) -> Bool {
  cell == @spring or any channel in @channels { channel.cell == cell }
}

pub spec fn Network.reaches(self, cell: Cell) -> Bool {
  any channel in @channels { channel.cell.touches(cell) }
}

// The cell that a channel's water comes from.
pub fn Network.source_of(self, channel: Channel) -> Cell {
  if channel.route.size < 2 { @spring } else { channel.route[channel.route.size - 2] }
}

// Of the channels beside a cell, the one that's fewest steps downstream of the spring.
pub fn Network.channel_beside(self, cell: Cell) -> Channel? {
  claim if result is some(found) { @channels.has(found) and found.cell.touches(cell) }
  claim every channel in @channels {
    if channel.cell.touches(cell) {
      result is some(found) and found.route.size <= channel.route.size
    }
  }

  @channels.filter(channel => channel.cell.is_beside(cell)).min_by(channel => channel.route.size)
}

// Where a new channel would take its water from.
pub fn Network.source_for(self, cell: Cell) -> Cell? {
  claim if result is some(source) { @has_water(source) and cell.touches(source) }
  claim (result is not none) == (cell.touches(@spring) or @reaches(cell))

  if cell.is_beside(@spring) { @spring } else { @channel_beside(cell)?.cell }
}

// Returns false if the cell already has water, or if the source has none or isn't beside it.
pub fn Network.dig(edit self, cell: Cell, source: Cell) -> Bool {
  claim if result { @has(cell) } else { identical(self, old self) }
  claim result
    == (not (old self).has_water(cell) and (old self).has_water(source) and cell.touches(source))

  // No other channel comes, goes or changes its route.
  claim @spring == old @spring
  claim every channel in old @channels { @channels.has(channel) }
  claim every channel in @channels { channel.cell == cell or (old @channels).has(channel) }

  if cell == @spring or @has(cell) or not cell.is_beside(source) { return false }

  // The new cell is on no route yet, so its branch has just one channel.
  prove every channel in @channels { not channel.route.has(cell) }
  if source == @spring {
    @channels.insert(0, Channel { cell, route: [cell] })
    return true
  }

  // Straight after its source, the new channel is inside every branch that it belongs to.
  at = @channels.find_where(channel => channel.cell == source) else return false
  @channels.insert(at + 1, Channel { cell, route: @channels[at].route + [cell] })
  true
}

// There's a channel on the cell, and it feeds no other.
pub spec fn Network.ends_at(self, cell: Cell) -> Bool {
  @has(cell) and every channel in @channels { channel.cell == cell or not channel.route.has(cell) }
}

// Returns false unless the cell is the very end of a branch.
pub fn Network.fill_in(edit self, cell: Cell) -> Bool {
  claim result or identical(self, old self)
  claim result == (old self).ends_at(cell)

  // Just that channel goes.
  claim @spring == old @spring
  claim every channel in old @channels { channel.cell == cell or @channels.has(channel) }
  claim every channel in @channels {
    (old @channels).has(channel) and not (result and channel.cell == cell)
  }

  at = @channels.find_where(channel => channel.cell == cell) else return false
  var rest = copy @channels
  _ = rest.remove(at)
  if rest.any(channel => channel.route.has(cell)) { return false }
  @channels = rest
  true
}

pub fn Network.channel_at(self, cell: Cell) -> Channel? {
  @channels.first_where(channel => channel.cell == cell)
}

// Makes the channel on a cell draw from `source`, and its whole branch moves with it. Returns false
// if there's no such channel, or if the source has no water, isn't beside it or is in that branch.
pub fn Network.redirect(edit self, cell: Cell, source: Cell) -> Bool {
  claim if result { @draws_from(cell, source) } else { identical(self, old self) }
  claim result
    == ((old self).has(cell)
      and (old self).has_water(source)
      and cell.touches(source)
      and not (old self).is_in_branch(source, cell))

  claim only_redirects(cell, old self, self)

  head = @channel_at(cell) else return false

  // Once the branch is cut off, it has no water of its own to draw from.
  var trunk = @without_branch(cell)
  if not trunk.dig(cell, source) { return false }
  trunk.graft(@below(head))
  self = trunk
  true
}

// No channel comes or goes, each of the others keeps its source, and only this branch is rerouted.
pub spec fn only_redirects(head: Cell, was: Network, now: Network) -> Bool {
  now.spring == was.spring
    and (every channel in now.channels { was.has(channel.cell) })
    and every channel in was.channels {
      now.has(channel.cell)
        and (channel.cell == head or now.draws_from(channel.cell, was.source_of(channel)))
        and (channel.route.has(head) or now.channels.has(channel))
    }
}

fn Network.without_branch(self, head: Cell) -> Network {
  claim result.spring == @spring
  claim every channel in @channels { channel.route.has(head) or result.channels.has(channel) }
  claim every channel in result.channels { @channels.has(channel) and not channel.route.has(head) }

  Network { spring: @spring, channels: @channels.filter(channel => not channel.route.has(head)) }
}

// All that a channel feeds, as if that channel were their spring.
fn Network.below(self, head: Channel) -> Network {
  proved require @channels.has(head)
  claim result.spring == head.cell
  claim every channel in @channels {
    if is_fed_by(channel, head) { result.draws_from(channel.cell, @source_of(channel)) }
  }

  claim every it in result.channels {
    any channel in @channels { channel.cell == it.cell and is_fed_by(channel, head) }
  }

  fed = @channels.filter(channel => is_fed_by(channel, head))
  prove every it in fed {
    it.route.size > head.route.size
      and it.route[..head.route.size] == head.route
      and every cell: Cell {
        it.route[head.route.size..].has(cell) == (it.route.has(cell) and not head.route.has(cell))
      }
  } by {
    splits_at(self, head, it)
  }

  channels = fed.map(it => Channel { cell: it.cell, route: it.route[head.route.size..] })
  proof fed_is_unbroken(@channels, head)
  proof cutting_breaks_no_branch(channels, fed, head.route)
  proof fed_runs_downstream(self, head, fed)
  proof cutting_leaves_a_tree(channels, fed, head)
  Network { spring: head.cell, channels }
}

fn is_fed_by(channel: Channel, head: Channel) -> Bool {
  channel.cell != head.cell and channel.route.has(head.cell)
}

// Joins on a network whose spring is one of these channels.
fn Network.graft(edit self, branch: Network) {
  proved require @has(branch.spring)
  proved require every channel in branch.channels { not @has_water(channel.cell) }
  claim @spring == old @spring
  claim every channel in old @channels { @channels.has(channel) }
  claim every channel in branch.channels { @draws_from(channel.cell, branch.source_of(channel)) }
  claim every channel in @channels { (old @channels).has(channel) or branch.has(channel.cell) }

  at = @channels.find_where(it => it.cell == branch.spring) else panic("the branch has no head")
  way = @channels[at].route
  joined = branch.channels.map(it => Channel { cell: it.cell, route: way + it.route })
  all = @channels[..at + 1] + joined + @channels[at + 1..]
  proof grafting_breaks_no_branch(all, self, at, branch)
  proof grafting_runs_downstream(all, self, at, branch)
  proof grafting_leaves_a_tree(all, self, at, branch)
  @channels = all
}

// Whether `source` is the spring or a channel, and is beside the cell.
pub fn Network.has_source(self, cell: Cell, source: Cell) -> Bool {
  (source == @spring or @has(source)) and cell.is_beside(source)
}

// Whether `gate` is a channel, and is beside the plot.
pub fn Network.has_gate(self, plot: Cell, gate: Cell) -> Bool {
  @has(gate) and plot.is_beside(gate)
}

pub fn Network.draws_from(self, cell: Cell, source: Cell) -> Bool {
  @channels.any(channel => channel.cell == cell and @source_of(channel) == source)
}

pub fn Network.is_in_branch(self, cell: Cell, head: Cell) -> Bool {
  @channels.any(channel => channel.cell == cell and channel.route.has(head))
}
