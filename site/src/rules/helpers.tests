import ./cell { Cell, all_cells }
import ./network { Network }

pub fn at(name: Str) -> Cell {
  all_cells.first_where(cell => cell.name() == name) else panic("no cell has this name")
}

pub fn names(cells: [Cell]) -> Text { cells.map(cell => cell.name()).join(" ") }

// A network with its spring at A1, and the named channels dug in that order.
pub fn dug(channels: Str) -> Network {
  var network = Network(at("A1"))
  for name in channels.words() {
    source = network.source_for(at(name)) else panic("there's no water beside this cell")
    expect network.dig(at(name), source)
  }

  network
}
