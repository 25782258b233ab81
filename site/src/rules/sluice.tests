// What a sluice does to the round, and when it's refused.
import json
import ./cell { Cell }
import ./helpers { at, minutes, names }
import ./layout { Obstacle }
import ./moves { after_moves, play, with_baskets }
import ./oasis { Oasis }
import ./refusals { Refusal }
import ./sample_oases { oasis_with_no_time_for_a_detour, sprawling_oasis }

fn filling(oasis: Oasis) -> Int { oasis.forecast().filling_minutes() }

fn order(oasis: Oasis) -> Text {
  names(oasis.forecast().fillings().map(turn => turn.job.cell()))
}

fn gate(oasis: Oasis, plot: Str) -> Text? {
  oasis.forecast().garden_at(at(plot))?.turn?.job.channel.cell.name()
}

fn reloaded(oasis: Oasis) -> Oasis {
  json.try_decode<Oasis>(json.encode(oasis)) else panic("the save doesn't open")
}

test "a short cut saves filling, and the long way can then be cleared" {
  before = sprawling_oasis()
  expect before.baskets == 933 and filling(before) == 210
  oasis = play(before, "sE7-D7")
  expect oasis.baskets == 931 and filling(oasis) == 150
  expect order(oasis) == "D3 D4 D5 D6 D7 E7 E8 E9 E4 F4"
  expect ["C5", "C6", "E10", "F3"].map(plot => minutes(oasis, plot) else 0) == [242, 613, 242, 193]
  expect play(oasis, "xF7 xG7 xG6 xG5 xG4").forecast().round == oasis.forecast().round
}

test "a sluice that can't work is refused for the first reason that applies" {
  cut_short = play(sprawling_oasis(), "sE7-D7")
  poor = with_baskets(cut_short, 1)
  expect play(poor, "sE7-F7") fails Refusal.too_poor(2)

  oasis = each(cut_short, poor)
  expect play(oasis, each("sD7-E7", "sD5-D6")) fails Refusal.blocked(Obstacle.circle)
  expect play(oasis, "sE7-D7") fails Refusal.blocked(Obstacle.same_source)
  expect play(oasis, "sD3-C3") fails Refusal.blocked(Obstacle.same_source)

  // These are across a corner, in its own branch but far off, a plot, rock, the spring and itself.
  for move in "sE7-D6 sD5-E9 sD5-C5 sD3-D1 sD4-C3 sD4-D4".words() {
    expect play(oasis, move) fails Refusal.blocked(Obstacle.not_a_source)
  }

  // These are a house, sand, rock and the spring.
  for move in "sF9-E9 sE3-D3 sA1-D3 sC3-D3".words() {
    expect play(oasis, move) fails Refusal.blocked(Obstacle.has_no_sluice)
  }
}

test "a source that's far off the map is refused like any other" {
  source = Cell(each(Int.min_value(), Int.max_value()), 2)
  expect Oasis(:cliff).after(:draw_from(source), at(each("D3", "F3"))) fails Refusal.blocked(
    Obstacle.not_a_source
  )
}

test "a plot follows the shortest route as the routes now run" {
  before = play(sprawling_oasis(), "bF8")
  oasis = play(before, "sE7-D7")
  expect gate(before, "F8") == "F7" and gate(oasis, "F8") == "E8" and filling(oasis) == 150
}

test "a set plot stays on its channel, and is counted by that route" {
  oasis = play(sprawling_oasis(), "bF8 sF8-F7 sE7-D7")
  expect gate(oasis, "F8") == "F7" and filling(oasis) == 225
}

test "a plot stays set through digging, resowing, a day and a reload, until it's given back" {
  oasis = reloaded(after_moves(:cliff, "sC5-D5 dC4 bC5 n"))
  expect gate(oasis, "C5") == "D5" and order(oasis) == "D3 D4 D5 D6 E4 F4"
  given_back = play(oasis, "sC5-D5")
  expect gate(given_back, "C5") == "C4" and filling(given_back) == 105 and given_back.baskets == 999
}

test "a plot can only be set to a channel beside it" {
  oasis = after_moves(:cliff, "bC4")

  // These are the spring, a plot, sand, and channels across a corner and far off.
  for move in "sC4-C3 sC4-C5 sC4-B4 sC4-D3 sC4-F4".words() {
    expect play(oasis, move) fails Refusal.blocked(Obstacle.not_a_source)
  }
}

test "a channel that a plot is set to can't be cleared, and clearing the plot forgets it" {
  expect after_moves(:cliff, "dC4 sC5-C4 xC4") fails Refusal.blocked(Obstacle.feeds_plots)
  expect after_moves(:cliff, "dC4 sC5-D5 xD5") fails Refusal.blocked(Obstacle.feeds_plots)
  expect gate(after_moves(:cliff, "dC4 sC5-C4 sC5-D5 xC4"), "C5") == "D5"
  resown = after_moves(:cliff, "dC4 sC5-D5 xC5 rC5")
  expect gate(resown, "C5") == "C4" and filling(resown) == 105
}

test "a sluice is refused if those who wait would no longer fit in tomorrow" {
  expect play(oasis_with_no_time_for_a_detour(), "sG5-G6") fails Refusal.too_little_water
}

test "a branch that's moved is taken first at its fork, even after a reload" {
  moved = after_moves(:cliff, "dE5 sE4-E5")
  expect order(moved) == "D3 D4 D5 E5 E4 F4 D6" and reloaded(moved) == moved
  back = play(moved, "sE4-D4")
  expect order(back) == "D3 D4 E4 F4 D5 D6" and reloaded(back) == back
}

test "in a shortage, a short cut waters another plot and all who are owed" {
  before = oasis_with_no_time_for_a_detour()
  expect (before.baskets, filling(before), before.forecast().harvest()) == (515, 240, 56)
  expect before.owed().size == 7 and before.forecast().dry_plots() == 9

  oasis = play(before, "sF6-E6")
  expect filling(oasis) == 195 and oasis.forecast().harvest() == 63
  expect before.owed().all(plot => gate(oasis, plot.name()) is not none)
  expect minutes(before, "C5") == 0 and minutes(oasis, "C5") == 99
}
