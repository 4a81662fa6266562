// The grooves that are cut in the three panes. Each pane has a channel of two grooves, one of three
// and one of four.
import json { Json }
import ./channel { Channel, Groove, Junction }

pub const channels_per_pane = 3

pub table Pane | title: Str {
  west         | "West"
  middle       | "Middle"
  east         | "East"
}

pub Pane is Json

fn joins(side: Groove, deep: Groove) -> Junction? {
  require side != deep

  Junction { deep, side }
}

// These are in order from left to right, across all three panes.
pub const channels: List<Channel> = [
  Channel { width: 2, junctions: [none, joins(0, 1), none], outlet: 1 },
  Channel { width: 3, junctions: [joins(0, 1), none, joins(2, 1)], outlet: 1 },
  Channel { width: 4, junctions: [joins(2, 3), joins(1, 3), joins(0, 3)], outlet: 3 },
  Channel { width: 3, junctions: [joins(1, 0), joins(2, 0), none], outlet: 0 },
  Channel { width: 4, junctions: [joins(0, 1), joins(3, 2), joins(2, 1)], outlet: 1 },
  Channel { width: 2, junctions: [none, joins(1, 0), none], outlet: 0 },
  Channel { width: 4, junctions: [joins(2, 1), joins(0, 1), joins(3, 1)], outlet: 1 },
  Channel { width: 2, junctions: [joins(1, 0), none, none], outlet: 0 },
  Channel { width: 3, junctions: [none, joins(1, 2), joins(0, 2)], outlet: 2 },
]

pub const dish_count = 9

// Each channel ends in a dish, and has the same position in `channels`.
pub type Dish = Int where 0 <= it < dish_count

pub fn Pane.dishes(self) -> [Dish; channels_per_pane] {
  first = Int(self) * channels_per_pane
  [first, first + 1, first + 2]
}

pub fn pane_of(dish: Dish) -> Pane { Pane.all[dish / channels_per_pane] }

// Dishes have Roman numerals, so that they aren't confused with bottles.
pub fn numeral(dish: Dish) -> Str {
  ["I", "II", "III", "IV", "V", "VI", "VII", "VIII", "IX"][dish]
}
