// What stands on the land, and where more can be built.
import json { Json }
import ./cell { Cell }
import ./land { Land }
import ./network { Network }
import ./plot { Crop, Family, Plot, Shade, most_palms, shade_per_neighbor, shade_per_palm }
import ./rota { Thirst }

// A family tends this many plots, and walks this many steps to reach one.
pub const plots_per_family = 4
pub const longest_walk = 3

pub data House { cell: Cell, key family: Family }
pub House is Json

pub data Layout { land: Land, network: Network, plots: List<Plot> = [], houses: List<House> = [] }

pub type Work = dig | sow(Crop) | plant_palm | raise_house | clear

pub type Obstacle =
  | rock
  | occupied
  | no_water_beside
  | no_channel_beside
  | no_family_near
  | not_a_plot
  | enough_palms
  | enough_houses
  | nothing_to_clear
  | feeds_channels
  | feeds_plots
  | tends_plots

pub fn Layout.new(land: Land) -> Layout { Layout { land, network: Network(land.spring()) } }

pub fn Layout.plot_at(self, cell: Cell) -> Plot? { @plots.first_where(plot => plot.cell == cell) }

pub fn Layout.house_at(self, cell: Cell) -> House? {
  @houses.first_where(house => house.cell == cell)
}

pub fn Layout.plots_of(self, family: Family) -> Int { @plots.count(plot => plot.family == family) }

// A plot is shaded by its own palms, and a little by each plot beside it that has any.
pub fn Layout.shade(self, plot: Plot) -> Shade {
  groves =
    plot.cell.neighbors().count(cell => @plots.any(other => other.palms > 0 and other.cell == cell))
  plot.palms * shade_per_palm + groves * shade_per_neighbor
}

pub fn Layout.thirst(self, plot: Plot) -> Thirst { plot.crop.thirst_under(@shade(plot)) }

// Fails with an Obstacle if the work can't be done there.
pub fn Layout.after(self, work: Work, cell: Cell) -> Layout {
  if @land.ground(cell) == :rock { fail Obstacle.rock }
  var next = copy self
  match work {
    :dig => next.dig(cell)
    :sow(crop) => next.sow(cell, crop)
    :plant_palm => next.plant_palm(cell)
    :raise_house => next.raise_house(cell)
    :clear => next.clear(cell)
  }

  next
}

pub fn Layout.allows(self, work: Work, cell: Cell) -> Bool {
  _ = @after(work, cell) catch _ { return false }
  true
}

fn Layout.check_vacant(self, cell: Cell) {
  has_water = cell == @network.spring or @network.has(cell)
  if has_water or @plot_at(cell) is not none or @house_at(cell) is not none {
    fail Obstacle.occupied
  }
}

fn Layout.dig(edit self, cell: Cell) {
  @check_vacant(cell)
  source = @network.source_for(cell) else fail Obstacle.no_water_beside
  if not @network.dig(cell, source) { fail Obstacle.no_water_beside }
}

// Sowing an old plot changes its crop, and leaves its palms and its family.
fn Layout.sow(edit self, cell: Cell, crop: Crop) {
  if @plots.find_where(plot => plot.cell == cell and plot.crop != crop) is some(at) {
    @plots[at].crop = crop
    return
  }

  @check_vacant(cell)
  if @network.channel_beside(cell) is none { fail Obstacle.no_channel_beside }
  family = @family_for(cell) else fail Obstacle.no_family_near
  @plots.push(Plot { cell, crop, family })
}

// The nearest family that can take on another plot.
fn Layout.family_for(self, cell: Cell) -> Family? {
  willing = @houses.filter(
    house => house.cell.steps_to(cell) <= longest_walk
      and @plots_of(house.family) < plots_per_family
  )
  willing.min_by(house => house.cell.steps_to(cell))?.family
}

fn Layout.plant_palm(edit self, cell: Cell) {
  at = @plots.find_where(plot => plot.cell == cell) else fail Obstacle.not_a_plot
  if @plots[at].palms == most_palms { fail Obstacle.enough_palms }
  @plots[at].palms += 1
}

fn Layout.raise_house(edit self, cell: Cell) {
  @check_vacant(cell)
  newcomers = Family.all.first_where(family => @houses.all(house => house.family != family))
  @houses.push(House { cell, family: newcomers else fail Obstacle.enough_houses })
}

fn Layout.clear(edit self, cell: Cell) {
  if @plot_at(cell) is not none {
    @plots.retain(plot => plot.cell != cell)
  } else if @house_at(cell) is some(house) {
    if @plots_of(house.family) > 0 { fail Obstacle.tends_plots }
    @houses.retain(other => other.cell != cell)
  } else if @network.has(cell) {
    if not @network.fill_in(cell) { fail Obstacle.feeds_channels }
    if @plots.any(plot => @network.channel_beside(plot.cell) is none) { fail Obstacle.feeds_plots }
  } else {
    fail Obstacle.nothing_to_clear
  }
}
