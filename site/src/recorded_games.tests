// Guards the rounds and the refusals of three long games against any change, by their checksums.
// The games set no sluice, and press no dry plot's button.
import random
import ./rules/land { Land }
import ./rules/layout { Work }
import ./rules/moves { after_moves, try_at_random }
import ./words

// Every round of a random game, and every refusal. Half of the work is tried on any square at all.
fn chronicle(land: Land) -> Text {
  works: List<Work> = [:dig, :dig, :sow(:melons), :sow(:roses), :plant_palm, :raise_house, :clear]
  var rng = random.new(1), oasis = after_moves(land, ""), told = ""
  for _ in 0..150 {
    for work in works {
      anywhere = rng.below(2) == 0
      attempt = try_at_random(edit oasis, work, edit rng, anywhere: anywhere)
      if attempt is :refused(reason) { told.add(words.refusal(reason)) }
    }

    for turn in oasis.forecast().round.turns {
      told.add("{turn.start} {turn.job.channel.cell.name()} {turn.job.cell().name()}\n")
    }

    oasis = oasis.tomorrow()
  }

  told
}

fn checksum(text: Str) -> Int {
  var sum = 0
  for byte in text.bytes { sum = (sum * 257 + byte) % 1_000_000_007 }
  sum
}

test "an oasis with no sluice has the rounds and the refusals that it always had" {
  set_time_limit(120s)
  told = Land.all.map(chronicle)
  for reason in ["far end", "still depends", "Save water", "Clearing this"] {
    expect told.any(game => game.contains(reason))
  }

  expect told.map(game => checksum(game)) == [926908674, 828115330, 851004355]
}
