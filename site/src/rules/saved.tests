import json
import ./helpers { at, names }
import ./layout { Obstacle }
import ./plot { Plot }

const save: Text = json.encode(Oasis(:cliff).tomorrow())
const first_version_save: Str = embed "first_version_save.json"

fn opened_with(good: Str, bad: Str) -> Oasis? {
  require save.contains(good)

  json.try_decode<Oasis>(save.replace(good, bad))
}

test "a game that the first version saved in a shortage opens as it did then" {
  oasis = json.try_decode<Oasis>(first_version_save) else panic("refused")
  expect (oasis.day, oasis.baskets, oasis.goals_met) == (40, 284, 5)
  expect names(oasis.owed()) == "B10 C11 D11 F11 G11 H11 I11"
  expect names(oasis.tomorrow().owed()) == "J8 H9 I9 J9 E11"
  expect oasis.forecast().harvest() == 126
  expect oasis.layout.plots.all(plot => plot.set_to is none)
}

test "a count that no game could have is refused" {
  for day in [Int.min_value(), -7, 0, highest_count + 1, Int.max_value()] {
    expect opened_with(`"day":2`, `"day":` + "{day}") is none
  }

  for baskets in [-1, highest_count + 1, Int.max_value()] {
    expect opened_with(`"baskets":55`, `"baskets":` + "{baskets}") is none
  }

  expect opened_with(`"goals_met":0`, `"goals_met":7`) is none
}

test "the first day, the last basket and the last goal can all be saved" {
  expect opened_with(`"day":2`, `"day":1`)?.day == 1
  expect opened_with(`"baskets":55`, `"baskets":0`)?.baskets == 0
  expect opened_with(`"goals_met":0`, `"goals_met":6`)?.goals_met == 6
}

test "a game at the highest counts goes on, and can still be saved" {
  oasis = opened_with(`"day":2,"baskets":55`, `"day":999999999999,"baskets":999999999999`)
  next = (oasis else panic("refused")).tomorrow()
  expect next.day == highest_count and next.baskets == highest_count
  expect json.try_decode<Oasis>(json.encode(next)) == next
}

test "a line that doesn't match the plots is refused" {
  expect opened_with(`"line":[{"column":5`, `"line":[{"column":6`) is none
  expect opened_with(`"line":[`, `"line":[{"column":5,"row":2},`) is none
  expect opened_with(`"owed":[]`, `"owed":[{"column":6,"row":2}]`) is none
}

test "a plot is refused if its family lives too far away, or has too many" {
  expect opened_with(`"crop":"barley","family":"amrani"`, `"crop":"barley","family":"bakkar"`)
    is none

  var layout = copy Oasis(:cliff).layout
  for name in ["C4", "E6"] {
    layout.put_plot(Plot { cell: at(name), crop: :barley, family: :bakkar })
  }

  expect layout.put_plot(Plot {
    cell: at("D7"),
    crop: :barley,
    family: :bakkar,
  }) fails Obstacle.no_family_near
}

test "a save is refused if a plot is set to anything but a channel beside it" {
  roses = `"crop":"roses",`
  set_to = roses + `"set_to":`
  sound = opened_with(roses, "{set_to}{json.encode(at("D5"))},")
  expect sound?.layout.plot_at(at("C5"))?.set_to == at("D5")

  // These are a channel across a corner, a plot, sand, itself, the spring and no place at all.
  far_off = Cell(Int.min_value(), Int.max_value())
  for cell in [at("D4"), at("C6"), at("C4"), at("C5"), at("C3"), far_off] {
    expect opened_with(roses, "{set_to}{json.encode(cell)},") is none
  }
}

fn link(cell: Str, source: Str) -> Text { json.encode(Dig { cell: at(cell), source: at(source) }) }

test "a save is refused if its channels make a circle" {
  expect opened_with(link("D5", "D4"), link("D5", each("D5", "D6"))) is none
  expect opened_with(link("D3", "C3"), link("D3", "D4")) is none

  // This ring is apart from the rest, and no plot depends on it.
  ring = [link("H8", "H9"), link("H9", "I9"), link("I9", "I8"), link("I8", "H8")].join(",")
  expect opened_with(link("D6", "D5"), "{link("D6", "D5")},{ring}") is none
  expect opened_with(link("D6", "D5"), "{link("D6", "D5")},{link("D7", "D6")}") is not none
}

test "whichever number is damaged, the save is either refused or can be played and saved again" {
  bad = each(Int.min_value(), -7, 0, 1, 4, 12, highest_count, Int.max_value())
  for start in 1..save.size {
    if save[start - 1] != ':' or not save[start].is_digit() { continue }
    end = save.bytes.skip(start, ascii_set("0123456789"))
    oasis = json.try_decode<Oasis>("{save[..start]}{bad}{save[end..]}") else continue
    next = oasis.tomorrow()
    expect json.try_decode<Oasis>(json.encode(next)) == next
  }
}
