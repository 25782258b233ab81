// The tools that the player can pick up.
import ./rules/layout { Work }
import ./rules/oasis { Oasis, sluice_price }

// Building takes one square, and a sluice takes two.
pub type Purpose = look | build(Work) | set_sluice

pub table Tool | title: Str | purpose: Purpose {
  look         | "Look"     | :look
  channel      | "Channel"  | :build(:dig)
  barley       | "Barley"   | :build(:sow(:barley))
  roses        | "Roses"    | :build(:sow(:roses))
  melons       | "Melons"   | :build(:sow(:melons))
  palm         | "Palm"     | :build(:plant_palm)
  house        | "House"    | :build(:raise_house)
  clear        | "Clear"    | :build(:clear)
  sluice       | "Sluice"   | :set_sluice
}

pub fn Tool.price(self, oasis: Oasis) -> Int {
  match @purpose {
    :look => 0
    :build(work) => oasis.price(work)
    :set_sluice => sluice_price
  }
}
