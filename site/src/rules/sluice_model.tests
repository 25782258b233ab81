// Random games with many sluices, beside a plain model that's written from README.md's rules.
import json
import random
import ./cell { Cell, all_cells }
import ./layout { Obstacle, Work }
import ./moves { after_moves }
import ./oasis { Oasis }
import ./refusals { Refusal }
import ./sample_oases { days_at_the_brink, great_oasis, oasis_with_no_time_for_a_detour, strained }

// `sources` has every channel, and `settings` just the plots that are set.
type Model { spring: Cell, sources: Map<Cell, Cell>, settings: Map<Cell, Cell> = Map() }

fn Model.new(oasis: Oasis) -> Model {
  network = oasis.layout.network
  Model {
    spring: network.spring,
    sources: Map.of(network.channels, it => (it.cell, network.source_of(it))),
  }
}

// From a channel back to the spring, which isn't included.
fn Model.way_back(self, from: Cell) -> List<Cell> {
  var way = List<Cell>(), cell = from
  while cell != @spring {
    if way.has(cell) { panic("the water runs in a circle") }
    way.push(cell)
    cell = @sources.get(cell) else panic("a channel draws from dry land")
  }

  way
}

fn Model.obstacle(self, cell: Cell, source: Cell) -> Obstacle? {
  is_channel = @sources.has(cell)
  has_water = @sources.has(source) or (is_channel and source == @spring)
  if not has_water or not cell.neighbors().has(source) { return :not_a_source }
  if is_channel and @sources.get(cell) == source { return :same_source }
  if is_channel and @way_back(source).has(cell) { :circle } else { none }
}

// Follows some work that the game has allowed.
fn Model.follow(edit self, work: Work, cell: Cell, now: Oasis) {
  match work {
    :draw_from(source) if @sources.has(cell) => @sources[cell] = source
    :draw_from(source) if @settings.get(cell) == source => _ = @settings.swap_remove(cell)
    :draw_from(source) => @settings[cell] = source
    :dig => @sources[cell] = Model(now).sources.get(cell) else panic("nothing was dug")
    :clear => {
      _ = @sources.swap_remove(cell)
      _ = @settings.swap_remove(cell)
    }
    else => {}
  }
}

fn Model.check(self, oasis: Oasis) {
  expect Model(oasis).sources == @sources
  expect oasis.layout.plots.all(plot => plot.set_to == @settings.get(plot.cell))
  expect json.try_decode<Oasis>(json.encode(oasis)) == oasis

  today = oasis.forecast()
  var needed = Set<Cell>()
  for garden in today.gardens {
    expect garden.minutes() >= garden.thirst or not garden.is_owed
    gate = garden.turn?.job.channel.cell else continue
    for cell in @way_back(gate) { _ = needed.add(cell) }
    if @settings.get(garden.plot.cell) is some(chosen) {
      expect gate == chosen
    } else {
      beside = garden.plot.cell.neighbors().filter(cell => @sources.has(cell))
      expect beside.has(gate) and beside.all(it => @way_back(gate).size <= @way_back(it).size)
    }
  }

  expect Set.of(today.fillings().map(turn => turn.job.cell())) == needed
  expect today.filling_minutes() == 15 * needed.size
}

// Returns false if the work is refused.
fn Model.tries(edit self, edit oasis: Oasis, work: Work, cell: Cell) -> Bool {
  obstacle = if work is :draw_from(source) { @obstacle(cell, source) } else { none }
  oasis = oasis.after(work, cell) catch refusal {
    if obstacle is some(cause) {
      expect refusal == Refusal.blocked(cause)
    } else if work is :draw_from(_) {
      expect refusal == if oasis.baskets < 2 { Refusal.too_poor(2) } else { :too_little_water }
    }

    return false
  }

  expect obstacle is none and not (work == :clear and @settings.values().has(cell))
  @follow(work, cell, oasis)
  @check(oasis)
  true
}

test "through a long game, the sluices are where the player left them, and the round follows them" {
  set_time_limit(240s)
  var oasis = each(
    Oasis(:gorge),
    after_moves(:crossing, ""),
    oasis_with_no_time_for_a_detour(),
    strained(great_oasis(:cliff)),
  )
  var model = Model(oasis), rng = random.new(7), moved = 0, set = 0
  for _ in 0..1500 {
    cells = model.sources.keys() + oasis.layout.plots.map(plot => plot.cell)
    cell = cells[rng.below(cells.size)]
    other = cell.neighbors()[rng.below(4)]
    (work, place) = match rng.below(12) {
      0 => {
        oasis = oasis.tomorrow()
        model.check(oasis)
        continue
      }
      1 | 2 => (Work.dig, other)
      3 => (Work.sow(:melons), other)
      4 => (Work.sow(:barley), other)
      5 => (Work.clear, cell)
      else => (Work.draw_from(other), cell)
    }

    if not model.tries(edit oasis, work, place) or work is not :draw_from(_) { continue }
    if model.sources.has(place) { moved += 1 } else { set += 1 }
  }

  expect moved > 20 and set > 20
}

test "at the brink, every sluice is either refused or keeps the promise to yesterday's dry plots" {
  set_time_limit(240s)
  var refused = 0
  for start in [oasis_with_no_time_for_a_detour()] + days_at_the_brink(:cliff, 1) {
    for cell in all_cells.filter(it => start.layout.has_sluice(it)) {
      for source in cell.neighbors() {
        var oasis = copy start, model = Model(start)
        is_possible = model.obstacle(cell, source) is none
        if not model.tries(edit oasis, :draw_from(source), cell) { refused += Int(is_possible) }
        expect oasis.owed() == start.owed()
      }
    }
  }

  expect refused > 0
}
