// Giving a dry plot today's water: some worked examples, and random games beside a plain model
// that's written from README.md's rules.
import json
import random
import ./cell { Cell }
import ./helpers { at, minutes, names }
import ./land { Land }
import ./layout { Work }
import ./moves { after_moves, play, try_at_random }
import ./oasis { Oasis }
import ./refusals { Refusal }
import ./sample_oases {
  oasis_in_need_of_a_short_cut, oasis_in_need_of_shade, oasis_with_dry_silt, thirsty_oasis,
}

fn after(moves: Str) -> Oasis { play(oasis_with_dry_silt(), moves) }

test "a dry plot gets a full turn for nothing, and whoever no longer fits waits instead" {
  (before, now) = (after(""), after("wG7"))
  expect names(before.waiting()) == "F8 G7" and names(now.waiting()) == "F5 F8"
  expect minutes(now, "G7") == 164 and minutes(now, "D8") == 62
  expect now.baskets == 714 and now.layout == before.layout
}

test "the latest press goes first" {
  expect names(after("wG7 wF8").waiting()) == "E6 F5"
  expect names(after("wG7 wF5").waiting()) == "E6 F8"
  expect names(after("wG7 wF5").line()[..2]) == "F5 G7"
}

test "a plot keeps its new place through later work" {
  expect minutes(after("wG7 pE5"), "G7") == 169 and names(after("wG7 pE5").waiting()) == "F5 F8"
}

test "from the next dawn the line moves on as usual" {
  expect after("wG7 n").baskets == 798 and names(after("wG7 n").waiting()) == "C7 E6"
  expect any days in 2..8 { after("wG7{" n".repeat(days)}").waiting().has(at("G7")) }
}

test "the plots that were dry yesterday stay ahead of a pressed plot" {
  expect names(after("n wE6").line()[..3]) == "G7 F8 E6"
  expect oasis_in_need_of_shade().watering_today(at("B5")) fails Refusal.owed_first(at("B5"))
}

test "a press is refused if tomorrow couldn't water those who would wait" {
  oasis = oasis_in_need_of_a_short_cut()
  expect oasis.owed().is_empty() and oasis.watering_today(at("F9")) fails Refusal.too_little_water
}

// What some plots take out of a day.
fn plain_cost(oasis: Oasis, cells: [Cell]) -> Int {
  var filled = Set<Cell>(), thirst = 0
  for plot in oasis.layout.plots.filter(it => cells.has(it.cell)) {
    gate = oasis.layout.gate_of(plot) else panic("a plot has no channel")
    for cell in gate.route { _ = filled.add(cell) }
    thirst += oasis.layout.thirst(plot)
  }

  thirst + 15 * filled.size
}

// Returns those who are watered and those who wait, each in the order of the line.
fn plain_press(oasis: Oasis, pressed: Cell) -> (List<Cell>, List<Cell>) {
  var watered = oasis.owed(), dry = List<Cell>()
  for cell in [pressed] + oasis.line() {
    if watered.has(cell) or dry.has(cell) { continue }
    if plain_cost(oasis, watered + [cell]) <= 1440 { watered.push(cell) } else { dry.push(cell) }
  }

  (watered, dry)
}

type Outcome = allowed | no_room_today | no_room_tomorrow

fn press(edit oasis: Oasis, pressed: Cell) -> Outcome {
  (watered, dry) = plain_press(oasis, pressed)
  if dry.has(pressed) {
    expect oasis.watering_today(pressed) fails Refusal.owed_first(pressed)
    return :no_room_today
  }

  if plain_cost(oasis, dry) > 1440 {
    expect oasis.watering_today(pressed) fails Refusal.too_little_water
    return :no_room_tomorrow
  }

  next = oasis.watering_today(pressed)
  expect next.line() == watered + dry and next.owed() == oasis.owed()
  expect next.layout == oasis.layout and next.baskets == oasis.baskets
  for garden in next.forecast().gardens {
    expect (garden.minutes() >= garden.thirst) == watered.has(garden.plot.cell)
  }

  losers = dry.filter(cell => oasis.forecast().garden_at(cell)?.turn is not none)
  expect losers.size > 0
  expect oasis.losing_turn(next) == losers.sorted_by(cell => 100 * cell.column + cell.row)
  expect json.try_decode<Oasis>(json.encode(next)) == next
  oasis = next
  :allowed
}

test "through long games, each press does what the model does, and no plot is dry twice running" {
  set_time_limit(240s)
  works: List<Work> = [:dig, :sow(:melons), :sow(:barley), :plant_palm, :raise_house, :clear]
  var rng = random.new(3), outcomes = List<Outcome>()
  starts = [
    oasis_with_dry_silt(), oasis_in_need_of_shade(), oasis_in_need_of_a_short_cut(),
    thirsty_oasis(),
  ]
  for start in Land.all.map(land => after_moves(land, "")) + starts {
    var oasis = copy start
    for _ in 0..40 {
      // Few presses are refused for tomorrow's sake, so each dawn's are all tried.
      for cell in oasis.waiting() {
        var trial = copy oasis
        outcomes.push(press(edit trial, cell))
      }

      for work in works {
        if try_at_random(edit oasis, work, edit rng) is not :done { continue }
        dry = oasis.waiting()
        if dry.size > 0 { outcomes.push(press(edit oasis, dry[rng.below(dry.size)])) }
      }

      next = oasis.tomorrow()
      expect not next.waiting().any(cell => oasis.waiting().has(cell))
      oasis = next
    }
  }

  for outcome in Outcome.all { expect outcomes.count(it => it == outcome) > 5 }
}
