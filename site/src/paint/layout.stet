// Where things are in the picture of a pane, in units that don't depend on its size on the screen.
import ../rules/channel { Channel, Groove, stage_count }
import ../rules/panes { Dish, channels, channels_per_pane }

pub const pane_width = 312.0
pub const pane_height = 450.0
pub const frame_width = 7.0
pub const frost_top = 62.0
pub const frost_bottom = 335.0
pub const sill_top = 376.0

pub const groove_spacing = 29.0
const first_groove_x = 27.0

// This much more is left between the grooves of one dish and those of the next.
const channel_gap = 13.0

// A side groove starts to bend this far above its junction.
const bend_height = 76.0

// The heights of the dots, the three stages and the dishes.
pub const levels = [36.0, 128.0, 206.0, 284.0, 411.0]
pub const dot_y = levels[0]
pub const dish_y = levels[stage_count + 1]

// A channel, with the position of its first groove and of its dish.
pub data Course { channel: Channel, left: F64, spacing: F64 = groove_spacing, dish_x: F64 }

pub fn course_of(dish: Dish) -> Course {
  place = dish % channels_per_pane
  grooves_before = channels[dish - place..dish].sum(channel => channel.width)
  Course {
    channel: channels[dish],
    left: first_groove_x + F64(grooves_before) * groove_spacing + F64(place) * channel_gap,
    dish_x: (F64(place) + 0.5) * pane_width / F64(channels_per_pane),
  }
}

// Rises gently from 0 to 1 as `value` goes from `from` to `to`.
pub fn ease(value: F64, from: F64, to: F64) -> F64 {
  t = ((value - from) / (to - from)).clamp(0.0, 1.0)
  t * t * (3.0 - 2.0 * t)
}

pub fn Course.dot_x(self, groove: Groove) -> F64 { @left + F64(groove) * @spacing }

// The level at which a groove joins another or reaches its dish.
pub fn Course.last_level(self, groove: Groove) -> Int {
  (@channel.junctions.find_where(junction => junction?.side == groove) else stage_count) + 1
}

// A groove is cut deep for as long as it will carry on through its next junction.
pub fn Course.is_deep_below(self, groove: Groove, level: Int) -> Bool {
  groove == @channel.outlet or @channel.junctions[level..].any(junction => junction?.deep == groove)
}

pub fn Course.x_at(self, groove: Groove, y: F64) -> F64 {
  wander = 3.0 * (y / 27.0 + @dot_x(groove) * 0.23).sin() * ease(y, dot_y, dot_y + 50.0)
  own = @dot_x(groove) + wander
  last = @last_level(groove)
  some(some(junction)) = @channel.junctions.get(last - 1)
    else return own + (@dish_x - own) * ease(y, levels[2], sill_top)

  // The bend is sharpest at its end, so the side groove clearly arrives from the side.
  bend = ((y - levels[last] + bend_height) / bend_height).clamp(0.0, 1.0)
  own + (@x_at(junction.deep, y) - own) * ease(bend, 0.0, 1.3) / ease(1.0, 0.0, 1.3)
}
