// The line above the tools, which says what's pointed at and what the tool in hand would do there.
import ./day
import ./game
import ./hand
import ./pointing
import ./rules/cell { Cell }
import ./rules/layout { Work }
import ./words

pub live line = match pointing.target {
  some(:square(cell)) => for_square(cell)
  some(:button(plot)) => for_watering(plot)
  none if hand.first_pick is some(first) => for_first_pick(first)
  none if day.phase == :dawn => words.advice(hand.tool)
  none => words.round_has_begun
}

fn for_square(cell: Cell) -> Text {
  if day.phase != :dawn { return describe(cell) }
  match hand.intent(cell) {
    :look | :pick => describe(cell)
    :drop_pick => for_first_pick(cell)
    :build(work, place) => for_work(work, place, cell)
  }
}

fn for_first_pick(first: Cell) -> Text { words.second_pick(game.oasis.layout, first, hand.choices) }

fn for_work(work: Work, place: Cell, pointed: Cell) -> Text {
  next = game.after(:build(work, place)) catch refusal {
    // A sluice's refusal is about the first pick, and not the square that's pointed at.
    if place != pointed { return words.refusal(refusal) }
    return match refusal {
      :blocked(:rock | :occupied) => describe(place)
      :takes_shade(_) | :changes_route(_) => words.refusal(refusal)  // There's no room for both.
      else => "{describe(place)} {words.refusal(refusal)}"
    }
  }

  "{words.offer(game.oasis, work, place)} {words.effects(game.forecast, next.forecast())}"
}

fn for_watering(plot: Cell) -> Text {
  next = game.after(:water_today(plot)) catch refusal { return words.refusal(refusal) }
  offer = words.watering_offer(plot, game.oasis.losing_turn(next))
  "{offer} {words.effects(game.forecast, next.forecast())}"
}

fn describe(cell: Cell) -> Text { words.place(game.oasis.layout, game.forecast, cell) }
