// The lemmas behind the forecast's claims.
part of forecast

spec fn waters_just(round: Round, served: [Request]) -> Bool {
  (every request in served {
    any turn in round.turns { turn.job.plot == request.plot }
  })
    and every turn in round.turns {
      turn.job.plot is none or any request in served {
        turn.job.plot == request.plot
          and turn.job.minutes >= request.thirst
          and turn.job.channel == request.gate
      }
    }
}

proof fn asks_once(served: [Request], waiting: [Request]) {
  require (served + waiting).all_distinct(request => request.plot)
  claim every request in served {
    every other in served { other == request or other.plot != request.plot }
  }

  claim every request in served {
    every other in waiting { other.plot != request.plot }
  }
}

// This and the next count the same minutes in two ways.
proof fn gardens_have_all_the_water(gardens: [Garden], round: Round) {
  require gardens.all_distinct(garden => garden.plot.cell)
  require every garden in gardens { has_own_turn(garden, round) }
  require every turn in round.turns {
    turn.job.plot is none or any garden in gardens { turn.job.plot == garden.plot.cell }
  }

  claim gardens.sum(garden => garden.minutes()) + time_filling(round) == 24 * 60

  turns = round.turns
  prove every garden in gardens { garden.minutes() == turns.sum(turn => given(garden, turn)) } by {
    if turns.find_where(turn => garden.turn == turn) is some(at) {
      prove every i, other in turns { i == at or purpose(other.job) != purpose(turns[at].job) }
      sum_of_one(turns, at, turn => given(garden, turn))
    }
  }

  prove every turn in turns { watering(turn) == gardens.sum(garden => given(garden, turn)) } by {
    if gardens.find_where(garden => turn.job.plot == garden.plot.cell) is some(at) {
      sum_of_one(gardens, at, garden => given(garden, turn))
    }
  }

  sum_by_rows_or_columns(
    gardens,
    turns,
    (garden, turn) => given(garden, turn),
    garden => garden.minutes(),
    turn => watering(turn),
  )
  prove turns.sum(turn => watering(turn)) + time_filling(round)
    == turns.sum(turn => turn.job.minutes)
}

spec fn given(garden: Garden, turn: Turn) -> Int {
  if turn.job.plot == garden.plot.cell { turn.job.minutes } else { 0 }
}

spec fn watering(turn: Turn) -> Int {
  if turn.job.plot is none { 0 } else { turn.job.minutes }
}

proof fn shares_have_all_the_water(shares: [Share], gardens: [Garden]) {
  require shares.all_distinct(share => share.family)
  require every share in shares { adds_up(share, gardens) }
  require every garden in gardens {
    any share in shares { share.family == garden.plot.family }
  }

  claim shares.sum(share => share.minutes) == gardens.sum(garden => garden.minutes())

  sum_by_rows_or_columns(
    shares,
    gardens,
    (share, garden) => counted(share, garden),
    share => share.minutes,
    garden => garden.minutes(),
  )
}

spec fn counted(share: Share, garden: Garden) -> Int {
  if garden.plot.family == share.family { garden.minutes() } else { 0 }
}

proof fn sum_of_one<T: Exact>(items: [T], at: Int, term: fn(T) -> Int) {
  require 0 <= at < items.size, every i, item in items { i == at or term(item) == 0 }
  claim items.sum(term) == term(items[at])
}
