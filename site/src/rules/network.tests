import ./helpers { at, dug, names }

test "a branch stays together, whatever order it's dug in" {
  network = dug("B1 C1 B2 D1 B3 E1")
  expect names(network.channels.map(channel => channel.cell)) == "B1 B2 B3 C1 D1 E1"
}

test "a new channel takes the shortest way from the spring" {
  network = dug("B1 C1 D1 D2 D3 C3 C2")
  expect names(network.channel_beside(at("B2"))?.route else []) == "B1"
  expect network.channels.any(channel => names(channel.route) == "B1 C1 C2")
}

test "a channel beside the spring draws from the spring, and not from a longer way round" {
  expect dug("B1 B2 A2").channels.map(channel => names(channel.route)) == ["A2", "B1", "B1 B2"]
}

test "a channel needs water beside it, and a cell of its own" {
  var network = dug("B1")
  expect network.source_for(at("C2")) is none
  expect not network.dig(at("C2"), at("B1"))
  expect not network.dig(at("C2"), at("C1"))
  expect not network.dig(at("B1"), at("A1"))
  expect not network.dig(at("A1"), at("B1"))
}

test "a branch is filled in from its far end" {
  var network = dug("B1 C1")
  expect not network.fill_in(at("B1"))
  expect network.fill_in(at("C1"))
  expect network.fill_in(at("B1"))
  expect network.channels.is_empty()
}
