// What the page's animations share: their timing, and the player's wish for less of them.

pub fn is_reduced() -> Bool { Window.matches_media("(prefers-reduced-motion: reduce)") }

// Gives `advance` the milliseconds that each frame took, until `is_done`.
pub fn run_frames(is_done: fn() -> Bool, advance: fn(Size)) {
  var last_frame = await Window.next_frame()
  while not is_done() {
    now = await Window.next_frame()
    advance((now - last_frame).round().to_int_clamped(0, 1000))
    last_frame = now
  }
}
