// What the day's round means for each plot and each family. The page's figures all come from here.
import ./cell { Cell }
import ./layout { Layout }
import ./plot { Family, Plot, Shade, Watering }
import ./rota { Rota, Thirst }
import ./round { Round, Turn }

// A plot, and how it fares today. `is_owed` says that it was dry yesterday.
pub data Garden {
  plot: Plot,
  shade: Shade,
  thirst: Thirst,
  is_on_silt: Bool,
  is_owed: Bool,
  turn: Turn?,
}

pub fn Garden.minutes(self) -> Int { @turn?.job.minutes else 0 }

pub fn Garden.watering(self) -> Watering { Watering(@minutes(), @thirst) }

pub fn Garden.baskets(self) -> Int { @plot.crop.harvest(@watering(), @shade, @is_on_silt) }

pub data Share { key family: Family, plots: Int, dry_plots: Int, minutes: Int }

pub data Forecast { round: Round, gardens: List<Garden>, shares: List<Share> }

pub fn Forecast.new(layout: Layout, rota: Rota) -> Forecast {
  round = Round(rota)
  gardens = layout.plots.map(plot => Garden {
    plot,
    shade: layout.shade(plot),
    thirst: layout.thirst(plot),
    is_on_silt: layout.land.ground(plot.cell) == :silt,
    is_owed: rota.owed.any(request => request.plot == plot.cell),
    turn: round.turns.first_where(turn => turn.job.plot == plot.cell),
  })

  shares = layout.houses.map(house => share_of(house.family, gardens))
  Forecast { round, gardens, shares }
}

fn share_of(family: Family, gardens: [Garden]) -> Share {
  own = gardens.filter(garden => garden.plot.family == family)
  Share {
    family,
    plots: own.size,
    dry_plots: own.count(garden => garden.turn is none),
    minutes: own.sum(garden => garden.minutes()),
  }
}

pub fn Forecast.garden_at(self, cell: Cell) -> Garden? {
  @gardens.first_where(garden => garden.plot.cell == cell)
}

// This is none while a channel fills.
pub fn Forecast.garden_for(self, turn: Turn) -> Garden? { @garden_at(try turn.job.plot) }

pub fn Forecast.fillings(self) -> List<Turn> { @round.turns.filter(turn => turn.job.plot is none) }

pub fn Forecast.filling_minutes(self) -> Int { @fillings().sum(turn => turn.job.minutes) }

pub fn Forecast.watering_minutes(self) -> Int { @shares.sum(share => share.minutes) }

// The time that's shared out beyond what the watered plots need.
pub fn Forecast.spare_minutes(self) -> Int {
  @watered().sum(garden => garden.minutes() - garden.thirst)
}

pub fn Forecast.watered(self) -> List<Garden> { @gardens.filter(garden => garden.turn is not none) }

pub fn Forecast.dry_plots(self) -> Int { @gardens.count(garden => garden.turn is none) }

pub fn Forecast.harvest(self) -> Int { @gardens.sum(garden => garden.baskets()) }
