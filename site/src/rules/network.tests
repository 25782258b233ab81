import ./helpers { any_network, at, dug, names }

test "a branch stays together, whatever order it's dug in" {
  network = dug("B1 C1 B2 D1 B3 E1")
  expect names(network.channels.map(channel => channel.cell)) == "B1 B2 B3 C1 D1 E1"
}

test "a new channel takes the shortest way from the spring" {
  network = dug("B1 C1 D1 D2 D3 C3 C2")
  expect names(network.channel_beside(at("B2"))?.route else []) == "B1"
  expect network.channels.any(channel => names(channel.route) == "B1 C1 C2")
}

test "a channel beside the spring draws from the spring, and not from a longer way round" {
  expect dug("B1 B2 A2").channels.map(channel => names(channel.route)) == ["A2", "B1", "B1 B2"]
}

test "a channel needs water beside it, and a cell of its own" {
  var network = dug("B1")
  expect network.source_for(at("C2")) is none
  expect not network.dig(at("C2"), at("B1"))
  expect not network.dig(at("C2"), at("C1"))
  expect not network.dig(at("B1"), at("A1"))
  expect not network.dig(at("A1"), at("B1"))
}

test "a branch is filled in from its far end" {
  var network = dug("B1 C1")
  expect not network.fill_in(at("B1"))
  expect network.fill_in(at("C1"))
  expect network.fill_in(at("B1"))
  expect network.channels.is_empty()
}

fn routes(network: Network) -> List<Text> { network.channels.map(channel => names(channel.route)) }

test "a branch moves whole, keeps its inner order, and is the newest at its fork" {
  var network = dug("B1 C1 C2 D2 C3 A2 B2")
  expect network.redirect(at("B2"), at("B1")) and network.redirect(at("C2"), at("B2"))
  expect routes(network) == ["A2", "B1", "B1 B2", "B1 B2 C2", "B1 B2 C2 C3", "B1 B2 C2 D2", "B1 C1"]
}

test "a channel can leave the spring, and go back to it" {
  var network = dug("A2 B2 B1 C1")
  expect network.redirect(at("B1"), at("B2"))
  expect routes(network) == ["A2", "A2 B2", "A2 B2 B1", "A2 B2 B1 C1"]
  expect network.redirect(at("B1"), at("A1"))
  expect routes(network) == ["B1", "B1 C1", "A2", "A2 B2"]
}

test "a channel can't draw from dry land, from afar or from its own branch" {
  var network = dug("B1 C1 C2 D1")
  (cell, source) = each(
    ("C2", "C3"),
    ("C2", "B1"),
    ("C1", "A1"),
    ("C1", "C1"),
    ("B1", "C1"),
    ("B2", "B1"),
    ("A1", "B1"),
  )
  expect not network.redirect(at(cell), at(source)) and network == dug("B1 C1 C2 D1")
}

// A plain model keeps just each channel and its source, with the newest first.
type Link { cell: Cell, source: Cell }

fn walk(links: [Link], from: Cell, route: [Cell]) -> List<Channel> {
  var channels = List<Channel>()
  for link in links.filter(it => it.source == from) {
    onward = route + [link.cell]
    channels += [Channel { cell: link.cell, route: onward }] + walk(links, link.cell, onward)
  }

  channels
}

test "however channels are redirected, they're walked as in a plain model" (
  digs: List<u8>,
  moves: List<u8>,
) {
  var network = any_network([1, 0, 1, 2, 5, 6, 9, 10] + digs)
  var links = network.channels.map(it => Link { cell: it.cell, source: network.source_of(it) })
  for move in moves {
    cell = links[Int(move) / 4 % links.size].cell
    source = cell.neighbors()[move % 4]
    next = [Link { cell, source }] + links.filter(link => link.cell != cell)

    // A circle, or a source with no water, would cut some channels off from the spring.
    is_whole = walk(next, network.spring, []).size == links.size
    expect network.redirect(cell, source) == is_whole
    if is_whole { links = next }
    expect network.channels == walk(links, network.spring, [])
  }
}
