// What the day's round means for each plot and each family. The page's figures all come from here.
import ./cell { Cell }
import ./oasis { Oasis }
import ./plot { Family, Plot, Shade, Watering }
import ./rota { Request, Thirst }
import ./round { Round, Turn, purpose }

part proofs/forecast

// A plot, and how it fares today. `is_owed` says that it was dry yesterday.
pub data Garden {
  plot: Plot,
  shade: Shade,
  thirst: Thirst,
  is_on_silt: Bool,
  is_owed: Bool,
  turn: Turn?,
}

pub fn Garden.minutes(self) -> Int { @turn?.job.minutes else 0 }

pub fn Garden.watering(self) -> Watering { Watering(@minutes(), @thirst) }

pub fn Garden.baskets(self) -> Int { @plot.crop.harvest(@watering(), @shade, @is_on_silt) }

pub data Share { key family: Family, plots: Int, dry_plots: Int, minutes: Int }

pub type Forecast {
  pub readonly round: Round,
  pub readonly gardens: List<Garden>,
  pub readonly shares: List<Share>,
}
  // The plots' turns and the filling make one day, and so do the families' shares and the filling.
  claim @gardens.sum(garden => garden.minutes()) + time_filling(@round) == 24 * 60
  claim @shares.sum(share => share.minutes) + time_filling(@round) == 24 * 60
  claim every garden in @gardens { has_own_turn(garden, @round) }
  claim every share in @shares { adds_up(share, @gardens) }

spec fn time_filling(round: Round) -> Int {
  round.turns.filter(turn => turn.job.plot is none).sum(turn => turn.job.minutes)
}

// A plot is shown with its turn in the round, which is a full one through a channel beside it. It's
// shown as dry only if it has none, and then it wasn't dry yesterday.
spec fn has_own_turn(garden: Garden, round: Round) -> Bool {
  cell = garden.plot.cell
  match garden.turn {
    some(turn) => round.turns.has(turn)
      and turn.job.plot == cell
      and turn.job.minutes >= garden.thirst
      and turn.job.channel.cell.touches(cell)
    none => not garden.is_owed and every turn in round.turns { turn.job.plot != cell }
  }
}

spec fn adds_up(share: Share, gardens: [Garden]) -> Bool {
  family = share.family
  share.plots == gardens.count(it => it.plot.family == family)
    and share.dry_plots == gardens.count(it => it.plot.family == family and it.turn is none)
    and share.minutes == gardens.sum(it => if it.plot.family == family { it.minutes() } else { 0 })
}

spec fn describes(garden: Garden, plot: Plot, oasis: Oasis) -> Bool {
  garden.plot == plot
    and garden.shade == oasis.layout.shade(plot)
    and garden.thirst == oasis.layout.thirst(plot)
    and garden.is_owed == oasis.rota.owed.any(request => request.plot == plot.cell)
    and (garden.turn is none) == oasis.rota.waiting.any(request => request.plot == plot.cell)
}

pub fn Forecast.new(oasis: Oasis) -> Forecast {
  claim result.round == Round(oasis.rota)
  claim result.gardens.size == oasis.layout.plots.size
  claim every at, plot in oasis.layout.plots { describes(result.gardens[at], plot, oasis) }
  claim result.shares.map(share => share.family) == oasis.layout.houses.map(house => house.family)

  round = Round(oasis.rota)
  prove waters_just(round, oasis.rota.served)
  gardens = oasis.layout.plots.map(plot => garden_of(plot, oasis, round))
  shares = oasis.layout.houses.map(house => share_of(house.family, gardens))
  prove every at, plot in oasis.layout.plots { gardens[at].plot == plot }
  prove every at, house in oasis.layout.houses { shares[at].family == house.family }
  prove every garden in gardens { has_own_turn(garden, round) }
  prove every share in shares { adds_up(share, gardens) }
  prove every request in oasis.rota.served {
    any plot in oasis.layout.plots { plot.cell == request.plot }
  }

  proof gardens_have_all_the_water(gardens, round)
  proof shares_have_all_the_water(shares, gardens)
  Forecast { round, gardens, shares }
}

fn garden_of(plot: Plot, oasis: Oasis, round: Round) -> Garden {
  proved require oasis.layout.plots.has(plot) and waters_just(round, oasis.rota.served)
  claim describes(result, plot, oasis)
  claim has_own_turn(result, round)

  layout = oasis.layout
  proof asks_once(oasis.rota.served, oasis.rota.waiting)
  prove every request in oasis.rota.served {
    if request.plot == plot.cell {
      request.thirst == layout.thirst(plot) and request.gate.cell.touches(plot.cell)
    }
  }

  Garden {
    plot,
    shade: layout.shade(plot),
    thirst: layout.thirst(plot),
    is_on_silt: layout.land.ground(plot.cell) == :silt,
    is_owed: oasis.rota.owed.any(request => request.plot == plot.cell),
    turn: round.turns.first_where(turn => turn.job.plot == plot.cell),
  }
}

fn share_of(family: Family, gardens: [Garden]) -> Share {
  claim result.family == family and adds_up(result, gardens)

  own = gardens.filter(garden => garden.plot.family == family)
  Share {
    family,
    plots: own.size,
    dry_plots: own.count(garden => garden.turn is none),
    minutes: own.sum(garden => garden.minutes()),
  }
}

pub fn Forecast.garden_at(self, cell: Cell) -> Garden? {
  @gardens.first_where(garden => garden.plot.cell == cell)
}

// This is none while a channel fills.
pub fn Forecast.garden_for(self, turn: Turn) -> Garden? { @garden_at(try turn.job.plot) }

pub fn Forecast.fillings(self) -> List<Turn> { @round.turns.filter(turn => turn.job.plot is none) }

pub fn Forecast.filling_minutes(self) -> Int {
  claim result == time_filling(@round)

  @fillings().sum(turn => turn.job.minutes)
}

pub fn Forecast.watering_minutes(self) -> Int {
  claim result + time_filling(@round) == 24 * 60

  @shares.sum(share => share.minutes)
}

// The time that's shared out beyond what the watered plots need.
pub fn Forecast.spare_minutes(self) -> Int {
  claim result >= 0
  claim result
      + time_filling(@round)
      + @gardens.sum(it => if it.turn is none { 0 } else { it.thirst })
    == 24 * 60

  @watered().sum(garden => garden.minutes() - garden.thirst)
}

pub fn Forecast.watered(self) -> List<Garden> { @gardens.filter(garden => garden.turn is not none) }

pub fn Forecast.dry_plots(self) -> Int { @gardens.count(garden => garden.turn is none) }

pub fn Forecast.harvest(self) -> Int { @gardens.sum(garden => garden.baskets()) }
