// Whole games of random work, in which the brief's rules are checked as a player would see them.
// The figures here are written out again on purpose, so that they share no slip with the game's.
import json
import random
import ./cell { Cell, all_cells }
import ./forecast { Garden }
import ./land { Land }
import ./layout { Layout, Work }
import ./oasis { Oasis }
import ./refusals { Refusal }
import ./sample_oases { great_oasis, strained, thirsty_oasis }

// Each move picks one of the cells that suit its work, and a move with no work ends the day.
type Move = (Work?, u8)

const thirsty = thirsty_oasis()

test "the rules hold through any game, and so does saving" (land: Land, moves: List<Move>) {
  set_time_limit(240s)
  great = great_oasis(land)
  short = strained(great)
  expect short.owed().size > 0
  for start in [thirsty, Oasis(land), great, short] { _ = played(start, moves) }
}

// Generated games are short, and would never take a camp as far as a shortage.
test "the rules hold through a long game, from the camp to a shortage" {
  set_time_limit(120s)
  works: List<Work?> = [
    none, none, none, Work.dig, Work.dig, Work.sow(:barley), Work.sow(:roses), Work.sow(:melons),
    Work.sow(:melons), Work.plant_palm, Work.raise_house, Work.clear,
  ]
  camp = Oasis(Land.all[each(0..Land.all.size)])
  var short_days = 0
  for seed in 1..=3 {
    var rng = random.new(u64(seed))
    moves = List.filled_by(400, _ => (works[rng.below(works.size)], u8(rng.below(256))))
    short_days += played(camp, moves)
  }

  // A random player may wall itself in, so not every game gets there.
  expect short_days > 0
}

// Returns how many days were short of water.
fn played(take oasis: Oasis, moves: [Move]) -> Int {
  var dry_yesterday = oasis.owed(), short_days = 0
  for (move, choice) in moves {
    if move is some(kind) {
      work = aimed(kind, oasis.layout, choice)
      cells = all_cells.filter(cell => oasis.layout.allows(work, cell))
      if cells.is_empty() { continue }
      oasis = after_trying(oasis, work, cells[Int(choice) % cells.size])
      dry_yesterday.retain(cell => oasis.layout.plot_at(cell) is not none)
    } else {
      dry = oasis.forecast().gardens.filter(garden => garden.minutes() == 0)
      dry_yesterday = dry.map(garden => garden.plot.cell)
      short_days += Int(dry.size > 0)
      oasis = oasis.tomorrow()
    }

    today = oasis.forecast()
    expect today.shares.sum(share => share.minutes) + today.filling_minutes() == 24 * 60
    expect today.harvest() == today.gardens.sum(garden => plain_harvest(oasis.layout, garden))
    for garden in today.gardens {
      expect garden.is_owed == dry_yesterday.has(garden.plot.cell)
      expect garden.minutes() >= garden.thirst or (garden.minutes() == 0 and not garden.is_owed)
      if garden.turn is some(turn) { expect turn.job.channel.cell.is_beside(garden.plot.cell) }
    }

    expect json.try_decode<Oasis>(json.encode(oasis)) == oasis
  }

  short_days
}

// A generated source would seldom have water, so a sluice takes the spring or one of the channels.
fn aimed(work: Work, layout: Layout, choice: u8) -> Work {
  if work is not :draw_from(_) { return work }
  sources = [layout.network.spring] + layout.network.channels.map(channel => channel.cell)
  :draw_from(sources[Int(choice) / 4 % sources.size])
}

// The cell suits the work, which may still be refused for one of the other reasons.
fn after_trying(oasis: Oasis, work: Work, cell: Cell) -> Oasis {
  price = plain_price(oasis.layout, work)
  needs_no_water = work is :plant_palm | :raise_house
  next = oasis.after(work, cell) catch refusal {
    if price > oasis.baskets {
      expect refusal == Refusal.too_poor(price)
    } else if oasis.layout.plots.size == 1 {
      expect refusal == Refusal.last_plot and work == :clear
    } else if work == :clear {
      expect refusal is :takes_shade([_, ..]) | :changes_route([_, ..])
    } else {
      expect refusal == Refusal.too_little_water and not needs_no_water
    }

    return oasis
  }

  expect next.baskets == oasis.baskets - price

  // A palm, a house or a new plot takes the water from nobody who was to have it today.
  if needs_no_water or next.layout.plots.size > oasis.layout.plots.size {
    expect oasis.rota.served.all(was => next.rota.served.any(now => now.plot == was.plot))
  }

  next
}

fn plain_price(layout: Layout, work: Work) -> Int {
  match work {
    :dig => 3
    :sow(crop) => [10, 16, 24][Int(crop)]
    :plant_palm => 6
    :raise_house => [30, 30, 30, 45, 60, 75, 90, 105][layout.houses.size]
    :clear => 0
    :draw_from(_) => 2
  }
}

fn plain_harvest(layout: Layout, garden: Garden) -> Int {
  if garden.turn is none { return 0 }
  var baskets = match garden.plot.crop {
    :barley => 3
    :roses => if garden.shade >= 50 { 5 } else { 2 }
    :melons => 7
  }

  if layout.land.ground(garden.plot.cell) == :silt { baskets *= 2 }
  if F64(garden.minutes()) >= 1.5 * F64(garden.thirst) { baskets += 1 }
  baskets
}
