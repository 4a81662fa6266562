import test_tabs { css, wait }
import ./helpers { dot, open_game }

with test_tabs

pub data SilentSpeaker {}

pub SilentSpeaker is Speaker {
  fn strike(self, _frequency: F64, _delay_seconds: F64) {}
}

// Plays, and then gives each note's pitch, with the frame and the delay that it had.
pub fn listen_to(play: fn()) -> List<Text> {
  var heard = List<Text>()
  start = Speaker.strike.calls.size
  play()
  for frame in 0..30 {
    for call in Speaker.strike.calls[start + heard.size..] {
      heard.push("{frame} {call.args.frequency.to_fixed(0)} {call.args.delay_seconds.to_fixed(2)}")
    }

    wait(200ms)
  }

  heard
}

test "with the sound off, no note sounds" with Speaker = SilentSpeaker {} {
  set_time_limit(2m)
  tab = open_game()
  tab.click("Sound")
  heard = listen_to(() => {
    dot(tab, 0, [1, 5])
    dot(tab, 1, [3, 6, 8])
    tab.click("Release the west pane")
  })

  expect heard == [] and tab.count(css(".dishes b")) == 2
  tab.click("Sound")
  dot(tab, 3, [1])
  expect Speaker.strike.calls.size == 1
}
