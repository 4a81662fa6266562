// The night that's being played.
import ./rules/channel { Groove }
import ./rules/game { Game, Move }
import ./rules/night { Bottle, Night }
import ./rules/panes { Dish }

pub live tonight = Night(1)
pub var current = Game()

// The bottle that the next dot comes from.
pub var held: Bottle = 0
pub var is_dragging = false

pub fn play(move: Move) { @current.play(move) }

pub fn pick_up(bottle: Bottle) { @held = bottle }

pub fn start_dragging(bottle: Bottle) { (@held, @is_dragging) = (bottle, true) }
pub fn stop_dragging() { @is_dragging = false }

// Dots the held bottle on a groove, or wipes it off if it's already there.
pub fn touch_groove(dish: Dish, groove: Groove) {
  is_there = @current.dots[dish][groove] == @held
  play(:dot(dish, groove, if is_there { none } else { @held }))
}
