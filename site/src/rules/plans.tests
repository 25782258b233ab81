// Finished oases, which tests build by ordinary play. In a plan, + is a channel, H is a house, and
// b, r and m are plots of barley, roses and melons, each under two palms.
import ./cell { Cell, all_cells }
import ./land { Land }
import ./layout { Work }
import ./oasis { Oasis }
import ./plot { Crop }

const cliff_plan = """
  ####........
  ###..H...~~.
  ##S+.b...~~.
  #.b+++..#...
  .Hr+bb..##..
  .Hm+bbbbbH..
  ..b+++++++..
  ..#.+.bmrbH.
  ..##+Hbmrr..
  .b++++++++..
  .Hbrbbbbb...
  ..~...H...#.
  """

const gorge_plan = """
  #####....###
  ###..H....##
  ##S+bbb..##.
  #.b++++.##..
  #.r+bb+##.~.
  .Hm+bb+#Hbm.
  ....Hb+br++b
  ....##+rr+bH
  ...##H+br+b.
  ..##.+++++b.
  ###..mrbb.H.
  ##..H......#
  """

const crossing_plan = """
  ##........~~
  #~~H...#..~~
  .mrbb..#....
  .++++..H....
  .brbS+.b....
  ..H.b++++.#.
  .##.r+bb+b#.
  ...Hm+bb+bH.
  ....b+bb+++.
  .....#Hb+mr.
  ~~...##b+rrH
  ~~....Hb+++.
  """

pub fn great_oasis(land: Land) -> Oasis {
  plan = [cliff_plan, gorge_plan, crossing_plan][Int(land)].lines()
  var oasis = Oasis(land)
  while marked(plan, '+').first_where(cell => oasis.layout.allows(:dig, cell)) is some(next) {
    oasis = saving_up(oasis, :dig, next)
  }

  for cell in marked(plan, 'H') { oasis = saving_up(oasis, :raise_house, cell) }
  for cell in all_cells {
    crop = Crop.all.first_where(it => it.name[0] == plan[cell.row][cell.column]) else continue
    for work in [Work.sow(crop), :plant_palm, :plant_palm] { oasis = saving_up(oasis, work, cell) }
  }

  oasis
}

fn marked(plan: [Str], mark: u8) -> List<Cell> {
  all_cells.filter(cell => plan[cell.row][cell.column] == mark)
}

// Lets days pass until the work can be paid for. Work that the camp came with is skipped.
pub fn saving_up(take oasis: Oasis, work: Work, cell: Cell) -> Oasis {
  if not oasis.layout.allows(work, cell) { return oasis }
  while oasis.baskets < oasis.price(work) { oasis = oasis.tomorrow() }
  oasis.after(work, cell)
}

// The great oasis under the cliff, with so many melons that water is short.
pub fn thirsty_oasis() -> Oasis {
  var oasis = great_oasis(:cliff)
  for column in 4..=8 { oasis = saving_up(oasis, :sow(:melons), Cell(column, 5)) }
  oasis.tomorrow()
}

// The oasis with melons wherever the keeper allows them.
pub fn strained(take oasis: Oasis) -> Oasis {
  while oasis.baskets < 1000 { oasis = oasis.tomorrow() }
  for plot in copy oasis.layout.plots {
    oasis = oasis.after(:sow(:melons), plot.cell) catch _ { continue }
  }

  oasis.tomorrow()
}
