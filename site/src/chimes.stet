// The sounds of the glass. None depends on what's in a drop, so they give nothing away.
import browser
import ./saving/settings

// These are the semitones of a pentatonic scale, whose notes sound well in any order.
const scale = [0, 2, 4, 7, 9, 12, 14, 16]

// Every sound leaves the page through this, so that a test can listen.
pub port Speaker {
  strike(frequency: F64, delay_seconds: F64)
}

pub data BrowserSpeaker {}

pub BrowserSpeaker is Speaker {
  fn strike(self, frequency: F64, delay_seconds: F64) { strike_glass(frequency, delay_seconds) }
}

// A browser allows sound only after a click or a key press, so this is made for the first note.
var audio: AudioContext? = none

// Rings these steps of the scale, one just after another.
pub fn ring(steps: [Int]) {
  if settings.is_muted { return }
  for i, step in steps {
    Speaker.strike(523.25 * 2.0.pow(F64(scale[step]) / 12.0), 0.09 * F64(i))
  }
}

fn strike_glass(frequency: F64, delay_seconds: F64) {
  if @audio is none and window.supports("AudioContext") { @audio = AudioContext() }
  context = @audio else return
  start = context.current_time + delay_seconds
  sound(context, frequency, start, 0.07, 0.9)

  // A brief overtone that's out of tune is what makes it sound like glass.
  sound(context, frequency * 2.76, start, 0.015, 0.25)
}

fn sound(context: AudioContext, frequency: F64, start: F64, loudness: F64, seconds: F64) {
  tone = OscillatorNode(context, frequency: frequency)
  volume = GainNode(context)
  volume.gain.set_value_at_time(loudness, start)
  volume.gain.exponential_ramp_to_value_at_time(0.0001, start + seconds)
  tone.connect(volume)
  volume.connect(context.destination)
  tone.start(start)
  tone.stop(start + seconds)
}
