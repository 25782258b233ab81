// The oases that tests start from, all built by ordinary play: a finished one for each land, some
// that each show one difficulty, and days from random games.
import random
import ./cell { Cell, all_cells }
import ./land { Land }
import ./layout { Work }
import ./moves { after_moves, saving_up, try_at_random }
import ./oasis { Oasis }
import ./plot { Crop }
import ./rota { minutes_needed }

// In a plan, + is a channel, H is a house, and b, r and m are plots of barley, roses and melons,
// each under two palms.
const cliff_plan = """
  ####........
  ###..H...~~.
  ##S+.b...~~.
  #.b+++..#...
  .Hr+bb..##..
  .Hm+bbbbbH..
  ..b+++++++..
  ..#.+.bmrbH.
  ..##+Hbmrr..
  .b++++++++..
  .Hbrbbbbb...
  ..~...H...#.
  """

const gorge_plan = """
  #####....###
  ###..H....##
  ##S+bbb..##.
  #.b++++.##..
  #.r+bb+##.~.
  .Hm+bb+#Hbm.
  ....Hb+br++b
  ....##+rr+bH
  ...##H+br+b.
  ..##.+++++b.
  ###..mrbb.H.
  ##..H......#
  """

const crossing_plan = """
  ##........~~
  #~~H...#..~~
  .mrbb..#....
  .++++..H....
  .brbS+.b....
  ..H.b++++.#.
  .##.r+bb+b#.
  ...Hm+bb+bH.
  ....b+bb+++.
  .....#Hb+mr.
  ~~...##b+rrH
  ~~....Hb+++.
  """

pub fn great_oasis(land: Land) -> Oasis {
  plan = [cliff_plan, gorge_plan, crossing_plan][Int(land)].lines()
  var oasis = Oasis(land)
  while marked(plan, '+').first_where(cell => oasis.layout.allows(:dig, cell)) is some(next) {
    oasis = saving_up(oasis, :dig, next)
  }

  for cell in marked(plan, 'H') { oasis = saving_up(oasis, :raise_house, cell) }
  for cell in all_cells {
    crop = Crop.all.first_where(it => it.name[0] == plan[cell.row][cell.column]) else continue
    for work in [Work.sow(crop), :plant_palm, :plant_palm] { oasis = saving_up(oasis, work, cell) }
  }

  oasis
}

fn marked(plan: [Str], mark: u8) -> List<Cell> {
  all_cells.filter(cell => plan[cell.row][cell.column] == mark)
}

// The great oasis under the cliff, with so many melons that water is short.
pub fn thirsty_oasis() -> Oasis {
  var oasis = great_oasis(:cliff)
  for column in 4..=8 { oasis = saving_up(oasis, :sow(:melons), Cell(column, 5)) }
  oasis.tomorrow()
}

// The oasis with melons wherever the keeper allows them.
pub fn strained(take oasis: Oasis) -> Oasis {
  while oasis.baskets < 1000 { oasis = oasis.tomorrow() }
  for plot in copy oasis.layout.plots {
    oasis = oasis.after(:sow(:melons), plot.cell) catch _ { continue }
  }

  oasis.tomorrow()
}

// A branch goes the long way round to E10, and D7 is a short cut that it doesn't use.
pub fn sprawling_oasis() -> Oasis {
  after_moves(:cliff, "dG4 dG5 dG6 dG7 dF7 dE7 dE8 dE9 hF9 bE10 dD7")
}

// F8 and G7 must wait, though G7 is on silt.
pub fn oasis_with_dry_silt() -> Oasis {
  after_moves(:cliff, "dD7 dE7 dF7 hF6 hE9 mE3 mG4 mE5 mC7 mE6 mF5 bD8 mG7 mF8")
}

// Seven plots are owed and nine are dry, so the sluice sG5-G6 is refused.
pub fn oasis_with_no_time_for_a_detour() -> Oasis {
  after_moves(
    :cliff,
    "dD2 dF5 mD7 hE5 mG5 mE2 dF6 mC5 dE6 mG4 dF7 dE7 dE8 dG7 dG8 dG6 mC4 dH6 mE3 hE10 mD8 rC5 mG9 mC5 hH9 mH5 mH7 mE9 mF8 mH8 mF3 n",
  )
}

// Melons at H6 are refused, though two days would do in another order.
pub fn crowded_oasis() -> Oasis {
  after_moves(
    :cliff,
    "mC4 mD2 mE6 dD7 mG4 mE3 dF5 hB5 mE5 mC7 dE7 hH9 dF7 dG7 mG8 hF8 mE8 mF6 mD8 mG6 dG5 dH5 mH7",
  )
}

// Clearing E7 is refused, since its neighbor needs the shade.
pub fn oasis_in_need_of_shade() -> Oasis {
  after_moves(
    :crossing,
    "mH7 mF9 dG5 mH5 mF4 dG4 dG8 dE6 dH8 hB2 mD6 hF2 mI6 mG3 mE7 n hI5 mI8 dD5 n dD4 dD3 dE3 dC4 n dC5 n mE4 n mD2 dE2 mB5 n n dC3 n mE1 mB4 n n n mC2",
  )
}

// Clearing F4 is refused, since two plots would draw by longer routes.
pub fn oasis_in_need_of_a_short_cut() -> Oasis {
  after_moves(
    :cliff,
    "dE3 hB11 mF5 dD7 mF3 mG4 mE6 pC6 dC7 bC6 dE7 mC6 pG4 pF5 rC4 dF7 dB7 mB8 hK11 dF6 dG6 dA7 bF5 hA11 mA8 dH6 mD2 dH7 mF5 dG5 dI7 dF8 hI6 mJ7 pB8 hG11 dI8 dG8 dJ8 dK8 mF9 dL8 mG9 mK7 pA8 mJ9 bL9 mH5 mC4",
  )
}

// The days of a random game on which those who wait would nearly fill tomorrow, so that a little
// more thirst or filling may be refused.
pub fn days_at_the_brink(land: Land, seed: u64) -> List<Oasis> {
  works: List<Work> = [:dig, :dig, :sow(:melons), :sow(:melons), :plant_palm, :raise_house, :clear]
  var rng = random.new(seed), oasis = after_moves(land, ""), days = List<Oasis>()
  for _ in 0..80 {
    for work in works { _ = try_at_random(edit oasis, work, edit rng) }
    if minutes_needed(oasis.rota.network, oasis.rota.waiting) > 1350 { days.push(oasis) }
    oasis = oasis.tomorrow()
  }

  days
}
