import ./drop { Drop }
import ./panes { channels }
import ./sample { sample_book }

// Each different thing that's seen in the wide groove as Brine meets Ash and then Cinder.
fn sights(frames: [u16], speeds: [Speed], is_frosted: Bool) -> List<Look> {
  top: channel.Row = [
    Drop { substance: :brine },
    Drop { substance: :ash },
    Drop { substance: :cinder },
    none,
  ]
  cascade = channels[3].run(sample_book(), top)
  var flow = Flow(), seen = List<Look>(), frame = 0
  while not flow.is_finished() {
    glimpse = Glimpse(sample_book(), cascade, flow, is_frosted)
    look = glimpse.drop_in(0) else glimpse.dish() else panic("the drop has vanished")
    if seen.last() != look { seen.push(look) }
    flow.advance(frames.get(frame) else 100, speeds.get(frame) else :normal)
    frame += 1
  }

  seen
}

const red_pearl = Look { color: :red, compound: :pearl }

test "the same things are seen whatever the frames and speeds" (
  frames: List<u16>,
  speeds: List<Speed>,
) {
  expect sights(frames, speeds, false) == [Look {}, Look { color: :red }, red_pearl]
}

test "frost hides all but the end" (frames: List<u16>, speeds: List<Speed>) {
  expect sights(frames, speeds, true) == [Look {}, red_pearl]
}
