// A garden plot: what it grows, how much it drinks and how much it gives.
import json { Json }
import ./cell { Cell }
import ./rota { Thirst }

// `thirst` is in minutes a day, under the open sun.
pub table Crop | title: Str | price: Int | thirst: Thirst | baskets: Int
    | baskets_in_deep_shade: Int {
  barley | "Barley" | 10 | 60  | 3 | 3
  roses  | "Roses"  | 16 | 100 | 2 | 5
  melons | "Melons" | 24 | 160 | 7 | 7
}

pub Crop is Json

pub table Family | title: Str {
  amrani         | "Amrani"
  bakkar         | "Bakkar"
  chaoui         | "Chaoui"
  daoudi         | "Daoudi"
  essafi         | "Essafi"
  filali         | "Filali"
  ghali          | "Ghali"
  haddou         | "Haddou"
}

pub Family is Json

pub const most_palms = 2

// Shade is the percentage of a plot's thirst that palms take away.
pub const shade_per_palm = 20
pub const shade_per_neighbor = 5
pub const deep_shade = 50

pub type Shade = Int where 0 <= it <= 60
pub type Palms = Int where 0 <= it <= most_palms

// `set_to` is the channel that the player chose for it. If there's none, the keeper chooses.
pub data Plot { key cell: Cell, crop: Crop, family: Family, palms: Palms = 0, set_to: Cell? = none }
pub Plot is Json

pub fn Crop.thirst_under(self, shade: Shade) -> Thirst { @thirst * (100 - shade) / 100 }

pub proof fn shade_reduces_thirst(crop: Crop, less: Shade, more: Shade) {
  claim if less <= more { crop.thirst_under(more) <= crop.thirst_under(less) }

  // A smaller step could be lost in rounding, but palms never make one.
  claim if less + shade_per_neighbor <= more { crop.thirst_under(more) < crop.thirst_under(less) }
}

pub type Watering = dry | enough | lush

// A plot grows lush on half as much water again as it needs.
pub fn Watering.new(minutes: Int, thirst: Thirst) -> Watering {
  if minutes < thirst { :dry } else if 2 * minutes < 3 * thirst { :enough } else { :lush }
}

pub fn Crop.harvest(self, watering: Watering, shade: Shade, is_on_silt: Bool) -> Int {
  claim (result == 0) == (watering == :dry) and result >= 0

  if watering == :dry { return 0 }
  usual = if shade >= deep_shade { @baskets_in_deep_shade } else { @baskets }
  (if is_on_silt { 2 * usual } else { usual }) + if watering == :lush { 1 } else { 0 }
}

expect Crop.melons.thirst_under(45) == 88
expect Watering(89, 60) == :enough and Watering(90, 60) == :lush
expect Crop.roses.harvest(:enough, 45, false) == 2 and Crop.roses.harvest(:enough, 50, false) == 5
expect Crop.melons.harvest(:lush, 0, true) == 15
