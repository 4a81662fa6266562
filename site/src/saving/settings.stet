// The speed of the drops, and the sound.
import ../rules/flow { Speed }
import ./slots

pub live speed = slots.settings.value.speed
pub live is_muted = slots.settings.value.is_muted

pub fn set_speed(chosen: Speed) { slots.change_settings(it => it.speed = chosen) }
pub fn toggle_sound() { slots.change_settings(it => it.is_muted = not it.is_muted) }
