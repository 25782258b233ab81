// Ways for tests to play a game, without the page.
import json
import random { Rng }
import ./cell { Cell, all_cells }
import ./helpers { at }
import ./land { Land }
import ./layout { Work }
import ./oasis { Oasis }
import ./plot { Crop }
import ./refusals { Refusal }

// Plays moves such as "dE3 mF5 n". A crop is sown by its initial, d digs, p plants a palm, h builds
// a house, x clears, w waters a dry plot today and n passes a day. sE7-D7 makes E7 draw from D7.
pub fn play(take oasis: Oasis, moves: Str) -> Oasis {
  for move in moves.words() {
    oasis = match move[0] {
      'n' => oasis.tomorrow()
      'd' => oasis.after(:dig, at(move[1..]))
      'p' => oasis.after(:plant_palm, at(move[1..]))
      'h' => oasis.after(:raise_house, at(move[1..]))
      'x' => oasis.after(:clear, at(move[1..]))
      'w' => oasis.watering_today(at(move[1..]))
      's' => {
        (cell, source) = move[1..].cut('-')
        oasis.after(:draw_from(at(source else panic("a sluice takes two squares"))), at(cell))
      }
      else => {
        crop = Crop.all.first_where(it => it.name[0] == move[0]) else panic("there's no such move")
        oasis.after(:sow(crop), at(move[1..]))
      }
    }
  }

  oasis
}

// Plays moves from a camp that has 1,000 baskets.
pub fn after_moves(land: Land, moves: Str) -> Oasis { play(with_baskets(Oasis(land), 1000), moves) }

// Only the oasis module can set the baskets, so this edits a save.
pub fn with_baskets(oasis: Oasis, baskets: Int) -> Oasis {
  edited = json.encode(oasis).replace("\"baskets\":{oasis.baskets}", "\"baskets\":{baskets}")
  json.try_decode<Oasis>(edited) else panic("the save doesn't open")
}

// Lets days pass until the work can be paid for. Work that the camp came with is skipped.
pub fn saving_up(take oasis: Oasis, work: Work, cell: Cell) -> Oasis {
  if not oasis.layout.allows(work, cell) { return oasis }
  while oasis.baskets < oasis.price(work) { oasis = oasis.tomorrow() }
  oasis.after(work, cell)
}

pub type Attempt = done | no_square | refused(Refusal)

// Tries some work on a random square, which is one that suits it unless `anywhere` is true.
pub fn try_at_random(
  edit oasis: Oasis,
  work: Work,
  edit rng: Rng,
  anywhere: Bool = false,
) -> Attempt {
  cells = all_cells.filter(cell => anywhere or oasis.layout.allows(work, cell))
  if cells.is_empty() { return :no_square }
  oasis = oasis.after(work, cells[rng.below(cells.size)]) catch refusal { return :refused(refusal) }
  :done
}
