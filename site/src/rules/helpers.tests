import ./cell { Cell, all_cells }
import ./network { Network }
import ./oasis { Oasis }
import ./rota { Request, Thirst }

pub fn at(name: Str) -> Cell {
  all_cells.first_where(cell => cell.name() == name) else panic("no cell has this name")
}

pub fn names(cells: [Cell]) -> Text { cells.map(cell => cell.name()).join(" ") }

// The length of a plot's turn today.
pub fn minutes(oasis: Oasis, plot: Str) -> Int? { oasis.forecast().garden_at(at(plot))?.minutes() }

// A network with its spring at A1, and the named channels dug in that order.
pub fn dug(channels: Str) -> Network {
  var network = Network(at("A1"))
  for name in channels.words() {
    source = network.source_for(at(name)) else panic("there's no water beside this cell")
    if not network.dig(at(name), source) { panic("this cell has water already") }
  }

  network
}

// A request for a plot, by way of the channel beside it.
pub fn request(network: Network, plot: Str, thirst: Thirst) -> Request {
  gate = network.channel_beside(at(plot)) else panic("there's no channel beside this cell")
  Request { plot: at(plot), gate, thirst }
}

// A network of any shape. Each number picks a channel, and a direction to dig from it.
pub fn any_network(choices: [u8]) -> Network {
  var network = dug("B1")
  for choice in choices[..min(choices.size, 20)] {
    from = network.channels[Int(choice) / 4 % network.channels.size].cell
    (across, down) = [(1, 0), (0, 1), (-1, 0), (0, -1)][choice % 4]
    _ = network.dig(Cell(from.column + across, from.row + down), from)
  }

  network
}

// Each pair picks a gate, and a thirst of up to about eight hours.
pub fn any_requests(network: Network, choices: [(u8, u8)]) -> List<Request> {
  List.filled_by(min(choices.size, 12), i => Request {
    plot: Cell(100, i),
    gate: network.channels[Int(choices[i].0) % network.channels.size],
    thirst: 1 + 2 * Int(choices[i].1),
  })
}
