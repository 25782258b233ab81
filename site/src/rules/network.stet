// The channels, which branch from the spring like a tree.
import ./cell { Cell }

// One cell's length of channel. Its route is every channel that water runs through on the way from
// the spring, ending with this one. A channel's branch is all those that have it on their route.
pub data Channel { cell: Cell, route: List<Cell> }

// The channels are kept in the order that the keeper walks them.
pub type Network { pub readonly spring: Cell, pub readonly channels: List<Channel> }
  claim branches_are_unbroken(@channels)
  claim runs_downstream(@channels)

// Whatever comes between two channels of a branch is in that branch too.
pub spec fn branches_are_unbroken(channels: [Channel]) -> Bool {
  every last in 0..channels.size {
    every middle in 0..last {
      every first in 0..middle {
        every fork: Cell {
          if channels[first].route.has(fork) and channels[last].route.has(fork) {
            channels[middle].route.has(fork)
          }
        }
      }
    }
  }
}

// No channel comes before one that feeds it.
pub spec fn runs_downstream(channels: [Channel]) -> Bool {
  every at in 0..channels.size {
    every feeder: Cell {
      if channels[at].route.has(feeder) {
        any earlier in 0..at + 1 { channels[earlier].cell == feeder }
      }
    }
  }
}

pub fn Network.new(spring: Cell) -> Network { Network { spring, channels: [] } }

pub fn Network.has(self, cell: Cell) -> Bool { @channels.any(channel => channel.cell == cell) }

// The cell that a channel's water comes from.
pub fn Network.source_of(self, channel: Channel) -> Cell {
  if channel.route.size < 2 { @spring } else { channel.route[channel.route.size - 2] }
}

// Of the channels beside a cell, the one that's fewest steps downstream of the spring.
pub fn Network.channel_beside(self, cell: Cell) -> Channel? {
  claim if result is some(found) { @channels.has(found) }

  @channels.filter(channel => channel.cell.is_beside(cell)).min_by(channel => channel.route.size)
}

// Where a new channel would take its water from.
pub fn Network.source_for(self, cell: Cell) -> Cell? {
  if cell.is_beside(@spring) { @spring } else { @channel_beside(cell)?.cell }
}

// Returns false if the cell already has water, or if the source has none or isn't beside it.
pub fn Network.dig(edit self, cell: Cell, source: Cell) -> Bool {
  claim if result { @has(cell) } else { identical(self, old self) }

  if cell == @spring or @has(cell) or not cell.is_beside(source) { return false }
  if source == @spring {
    @channels.insert(0, Channel { cell, route: [cell] })
    return true
  }

  // Straight after its source, the new channel is inside every branch that it belongs to.
  at = @channels.find_where(channel => channel.cell == source) else return false
  @channels.insert(at + 1, Channel { cell, route: @channels[at].route + [cell] })
  true
}

// Returns false unless the cell is the very end of a branch.
pub fn Network.fill_in(edit self, cell: Cell) -> Bool {
  claim result or identical(self, old self)

  at = @channels.find_where(channel => channel.cell == cell) else return false
  var rest = copy @channels
  _ = rest.remove(at)
  if rest.any(channel => channel.route.has(cell)) { return false }
  @channels = rest
  true
}
