// What stands on the land, and where more can be built.
import json { Json }
import ./cell { Cell }
import ./land { Land }
import ./network { Channel, Network, only_redirects }
import ./plot { Crop, Family, Plot, Shade, most_palms, shade_per_neighbor, shade_per_palm }
import ./rota { Thirst }

// A family tends this many plots, and walks this many steps to reach one.
pub const plots_per_family = 4
pub const longest_walk = 3

pub data House { cell: Cell, key family: Family }
pub House is Json

pub type Layout {
  pub readonly land: Land,
  pub readonly network: Network,
  pub readonly plots: List<Plot> = [],
  pub readonly houses: List<House> = [],
}
  // Nothing stands on rock, and no two things share a cell.
  claim every channel in @network.channels { @land.ground(channel.cell) != :rock }
  claim every plot in @plots { is_dry_land(@land, @network, plot.cell) }
  claim every house in @houses { is_dry_land(@land, @network, house.cell) }
  claim @plots.all_distinct(plot => plot.cell) and @houses.all_distinct(house => house.cell)
  claim every plot in @plots {
    every house in @houses { house.cell != plot.cell }
  }
  // Each plot has a channel beside it, and a family that lives near and isn't overworked.
  claim every plot in @plots { @network.reaches(plot.cell) }
  claim every plot in @plots {
    if plot.set_to is some(chosen) { @network.has(chosen) and chosen.touches(plot.cell) }
  }
  claim @houses.all_distinct(house => house.family)
  claim every plot in @plots {
    any house in @houses { house.family == plot.family and house.is_near(plot.cell) }
  }
  claim every family: Family {
    @plots.count(plot => plot.family == family) <= plots_per_family
  }

spec fn is_dry_land(land: Land, network: Network, cell: Cell) -> Bool {
  land.ground(cell) != :rock and not network.has_water(cell)
}

spec fn House.is_near(self, cell: Cell) -> Bool { @cell.distance(cell) <= longest_walk }

// `draw_from` sets a sluice, and holds the cell that the water is to come from.
pub type Work = dig | sow(Crop) | plant_palm | raise_house | clear | draw_from(Cell)

pub type Obstacle =
  | rock
  | occupied
  | no_water_beside
  | no_channel_beside
  | no_family_near
  | not_a_plot
  | enough_palms
  | enough_houses
  | nothing_to_clear
  | feeds_channels
  | feeds_plots
  | tends_plots
  | has_no_sluice
  | not_a_source
  | same_source
  | circle

pub fn Layout.new(land: Land) -> Layout { Layout { land, network: Network(land.spring()) } }

pub fn Layout.plot_at(self, cell: Cell) -> Plot? { @plots.first_where(plot => plot.cell == cell) }

pub fn Layout.house_at(self, cell: Cell) -> House? {
  @houses.first_where(house => house.cell == cell)
}

pub fn Layout.has_sluice(self, cell: Cell) -> Bool {
  @network.has(cell) or @plot_at(cell) is not none
}

// The channel that a plot draws from.
pub fn Layout.gate_of(self, plot: Plot) -> Channel? {
  chosen = plot.set_to else return @network.channel_beside(plot.cell)
  @network.channel_at(chosen)
}

pub fn Layout.plots_of(self, family: Family) -> Int { @plots.count(plot => plot.family == family) }

// A plot is shaded by its own palms, and a little by each plot beside it that has any.
pub fn Layout.shade(self, plot: Plot) -> Shade {
  claim result == 20 * plot.palms + 5 * @groves_beside(plot.cell)

  groves =
    plot.cell.neighbors().count(cell => @plots.any(other => other.palms > 0 and other.cell == cell))
  plot.palms * shade_per_palm + groves * shade_per_neighbor
}

spec fn Layout.groves_beside(self, cell: Cell) -> Int {
  Int(@has_grove(cell.column - 1, cell.row))
    + Int(@has_grove(cell.column + 1, cell.row))
    + Int(@has_grove(cell.column, cell.row - 1))
    + Int(@has_grove(cell.column, cell.row + 1))
}

spec fn Layout.has_grove(self, column: Int, row: Int) -> Bool {
  any plot in @plots {
    plot.cell.column == column and plot.cell.row == row and plot.palms > 0
  }
}

pub fn Layout.thirst(self, plot: Plot) -> Thirst {
  claim result == plot.crop.thirst * (100 - @shade(plot)) / 100

  plot.crop.thirst_under(@shade(plot))
}

// A palm is never wasted. Its plot drinks less, and so does each neighbor if it's that plot's
// first. No other plot's thirst changes.
pub proof fn a_palm_lowers_thirst(layout: Layout, cell: Cell, was: Plot, now: Plot) {
  require layout.plots.has(was), now.cell == was.cell
  claim if layout.after(:plant_palm, cell) returns planted and planted.plots.has(now) {
    if was.cell == cell
        or (was.cell.touches(cell) and not layout.has_grove(cell.column, cell.row)) {
      planted.thirst(now) < layout.thirst(was)
    } else {
      planted.thirst(now) == layout.thirst(was)
    }
  }
}

// Where each kind of work can be done.
pub spec fn Layout.suits(self, work: Work, cell: Cell) -> Bool {
  @land.ground(cell) != :rock and match work {
    :dig => @is_vacant(cell) and (cell.touches(@network.spring) or @network.reaches(cell))
    :sow(crop) => (any plot in @plots { plot.cell == cell and plot.crop != crop })
      or (@is_vacant(cell)
        and @network.reaches(cell)
        and any house in @houses { @can_tend(house, cell) })
    :plant_palm => any plot in @plots { plot.cell == cell and plot.palms < most_palms }
    :raise_house => @is_vacant(cell) and any family in Family.all {
      every house in @houses { house.family != family }
    }
    :clear => (any plot in @plots { plot.cell == cell })
      or (any house in @houses { house.cell == cell and @plots_of(house.family) == 0 })
      or @is_spare_channel(cell)
    :draw_from(source) => @can_draw_from(cell, source)
  }
}

spec fn Layout.is_vacant(self, cell: Cell) -> Bool {
  not @network.has_water(cell)
    and (every plot in @plots { plot.cell != cell })
    and every house in @houses { house.cell != cell }
}

spec fn Layout.can_tend(self, house: House, cell: Cell) -> Bool {
  house.is_near(cell) and @plots_of(house.family) < plots_per_family
}

spec fn Layout.is_spare_channel(self, cell: Cell) -> Bool {
  @network.ends_at(cell) and every plot in @plots {
    plot.set_to != cell and any channel in @network.channels {
      channel.cell != cell and channel.cell.touches(plot.cell)
    }
  }
}

spec fn Layout.can_draw_from(self, cell: Cell, source: Cell) -> Bool {
  cell.touches(source)
    and if @network.has(cell) {
      @network.has_water(source)
        and not @network.draws_from(cell, source)
        and not @network.is_in_branch(source, cell)
    } else {
      @network.has(source) and any plot in @plots { plot.cell == cell }
    }
}

spec fn is_done(work: Work, cell: Cell, before: Layout, now: Layout) -> Bool {
  match work {
    :dig => now.network.has(cell)
    :sow(crop) => any plot in now.plots { plot.cell == cell and plot.crop == crop }
    :plant_palm => any was in before.plots {
      any plot in now.plots {
        was.cell == cell
          and plot.cell == cell
          and plot.crop == was.crop
          and plot.palms == was.palms + 1
      }
    }
    :raise_house => any house in now.houses { house.cell == cell }
    :clear => now.is_vacant(cell)
    :draw_from(source) if before.network.has(cell) => now.network.draws_from(cell, source)
    :draw_from(source) => any was in before.plots {
      was.cell == cell
        and now.plots.has(Plot { ..was, set_to: if was.set_to == source { none } else { source } })
    }
  }
}

// Fails with an Obstacle if the work can't be done there.
pub fn Layout.after(self, work: Work, cell: Cell) -> Layout {
  claim succeeds == @suits(work, cell)
  claim if succeeds { is_done(work, cell, self, result) }

  // Work on one cell leaves the plots on the others as they were.
  claim if succeeds {
    (every plot in @plots { plot.cell == cell or result.plots.has(plot) })
      and every plot in result.plots { plot.cell == cell or @plots.has(plot) }
  }

  // So it does the houses, the channels with their routes, the spring and the land.
  claim if succeeds {
    (every house in @houses { house.cell == cell or result.houses.has(house) })
      and every house in result.houses { house.cell == cell or @houses.has(house) }
  }

  claim if succeeds and not (work is :draw_from(_) and @network.has(cell)) {
    (every it in @network.channels { it.cell == cell or result.network.channels.has(it) })
      and every it in result.network.channels { it.cell == cell or @network.channels.has(it) }
  }

  // The exception is a channel's sluice, which reroutes that channel's branch.
  claim if succeeds and work is :draw_from(_) and @network.has(cell) {
    only_redirects(cell, @network, result.network)
  }

  claim if succeeds {
    result.land == @land and result.network.spring == @network.spring
  }

  // A plot that stays keeps its family and its palms, whatever is sown or planted in it.
  claim if succeeds {
    every was in @plots {
      every plot in result.plots {
        if plot.cell == was.cell { plot.family == was.family and plot.palms >= was.palms }
      }
    }
  }

  // Only its own sluice changes what a plot is set to, and a new plot isn't set.
  claim if succeeds and work is not :draw_from(_) {
    every plot in result.plots { plot.set_to == @plot_at(plot.cell)?.set_to }
  }

  if work is :draw_from(_) and not @has_sluice(cell) { fail Obstacle.has_no_sluice }
  if @land.ground(cell) == :rock { fail Obstacle.rock }
  var next = copy self
  match work {
    :dig => next.dig(cell)
    :sow(crop) => next.sow(cell, crop)
    :plant_palm => next.plant_palm(cell)
    :raise_house => next.raise_house(cell)
    :clear => next.clear(cell)
    :draw_from(source) if @network.has(cell) => next.redirect(cell, source)
    :draw_from(source) => next.set_plot(cell, source)
  }

  next
}

pub fn Layout.allows(self, work: Work, cell: Cell) -> Bool {
  _ = @after(work, cell) catch _ { return false }
  true
}

// These three put back what a saved game had, by the rules that it was built under. Each fails with
// an Obstacle if it couldn't have been there.
pub fn Layout.put_channel(edit self, cell: Cell, source: Cell) {
  @check_vacant(cell)
  if not source.is_on_map() or not @network.dig(cell, source) { fail Obstacle.no_water_beside }
}

pub fn Layout.put_house(edit self, house: House) {
  @check_vacant(house.cell)
  if @houses.any(other => other.family == house.family) { fail Obstacle.enough_houses }
  @houses.push(house)
}

pub fn Layout.put_plot(edit self, plot: Plot) {
  @check_vacant(plot.cell)
  if @network.channel_beside(plot.cell) is none { fail Obstacle.no_channel_beside }
  if plot.set_to is some(chosen) and not @network.has_gate(plot.cell, chosen) {
    fail Obstacle.not_a_source
  }

  if not @willing(plot.cell).any(house => house.family == plot.family) {
    fail Obstacle.no_family_near
  }

  @plots.push(plot)
}

fn Layout.check_vacant(self, cell: Cell) {
  if @land.ground(cell) == :rock { fail Obstacle.rock }
  has_water = cell == @network.spring or @network.has(cell)
  if has_water or @plot_at(cell) is not none or @house_at(cell) is not none {
    fail Obstacle.occupied
  }
}

fn Layout.dig(edit self, cell: Cell) {
  @check_vacant(cell)
  source = @network.source_for(cell) else fail Obstacle.no_water_beside
  if not @network.dig(cell, source) { fail Obstacle.no_water_beside }
}

// Sowing an old plot changes its crop, and leaves its palms and its family.
fn Layout.sow(edit self, cell: Cell, crop: Crop) {
  if @plots.find_where(plot => plot.cell == cell and plot.crop != crop) is some(at) {
    @plots[at].crop = crop
    return
  }

  @check_vacant(cell)
  if @network.channel_beside(cell) is none { fail Obstacle.no_channel_beside }
  nearest =
    @willing(cell).min_by(house => house.cell.steps_to(cell)) else fail Obstacle.no_family_near
  @plots.push(Plot { cell, crop, family: nearest.family })
}

// The families that could take on a plot there.
fn Layout.willing(self, cell: Cell) -> List<House> {
  @houses.filter(
    house => house.cell.steps_to(cell) <= longest_walk
      and @plots_of(house.family) < plots_per_family
  )
}

fn Layout.plant_palm(edit self, cell: Cell) {
  at = @plots.find_where(plot => plot.cell == cell) else fail Obstacle.not_a_plot
  if @plots[at].palms == most_palms { fail Obstacle.enough_palms }
  @plots[at].palms += 1
}

fn Layout.raise_house(edit self, cell: Cell) {
  @check_vacant(cell)
  newcomers = Family.all.first_where(family => @houses.all(house => house.family != family))
  @houses.push(House { cell, family: newcomers else fail Obstacle.enough_houses })
}

fn Layout.clear(edit self, cell: Cell) {
  if @plot_at(cell) is not none {
    @plots.retain(plot => plot.cell != cell)
  } else if @house_at(cell) is some(house) {
    if @plots_of(house.family) > 0 { fail Obstacle.tends_plots }
    @houses.retain(other => other.cell != cell)
  } else if @network.has(cell) {
    if @plots.any(plot => plot.set_to == cell) { fail Obstacle.feeds_plots }
    var network = copy @network
    if not network.fill_in(cell) { fail Obstacle.feeds_channels }
    if @plots.any(plot => network.channel_beside(plot.cell) is none) { fail Obstacle.feeds_plots }
    @network = network
  } else {
    fail Obstacle.nothing_to_clear
  }
}

fn Layout.redirect(edit self, cell: Cell, source: Cell) {
  if not @network.has_source(cell, source) { fail Obstacle.not_a_source }
  if @network.draws_from(cell, source) { fail Obstacle.same_source }
  if not @network.redirect(cell, source) { fail Obstacle.circle }
}

// Setting a plot to the channel that it's set to gives the choice back to the keeper.
fn Layout.set_plot(edit self, cell: Cell, source: Cell) {
  at = @plots.find_where(plot => plot.cell == cell) else fail Obstacle.has_no_sluice
  if not @network.has_gate(cell, source) { fail Obstacle.not_a_source }
  @plots[at].set_to = if @plots[at].set_to == source { none } else { source }
}
