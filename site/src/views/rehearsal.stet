// A small clear pane, on which one cascade plays over and over with its substances named.
import ../motion
import ../paint/glass { Glass }
import ../paint/layout { Course }
import ../rules/channel { Cascade, stage_count }
import ../rules/flow { Flow, Glimpse }
import ../saving/settings
import ../session
import ../words
import ./picture { Picture }

const width = 250.0
const spacing = 58.0

// Give this a key that changes with the cascade, so that it starts again from the top.
pub view Rehearsal(cascade: Cascade) {
  var flow = Flow()
  live course = Course {
    channel: cascade.channel,
    left: (width - spacing * F64(cascade.channel.width - 1)) / 2.0,
    spacing,
    dish_x: width / 2.0,
  }

  task repeat {
    loop {
      await motion.run_frames(() => @flow.is_finished(), ms => @flow.advance(ms, settings.speed))
      await sleep(1500ms)
      if motion.is_reduced() { return }
      @flow = Flow()
    }
  }

  <figure class="rehearsal">
    <Picture
      glass={Glass { width, view_left: 380.0, hour: :dawn, courses: [@course] }}
      glimpses={[Glimpse(session.tonight.book, cascade, @flow, false)]}
    />
    for groove in 0..cascade.channel.width {
      if cascade.rows[0][groove] is some(drop) {
        <span style.left="{100.0 * @course.dot_x(groove) / width}%">{drop.substance.title}</span>
      }
    }
  </figure>
}

// The same cascade in words.
pub view Story(cascade: Cascade) {
  <ol class="story">
    for stage in 0..stage_count {
      if words.tell_meeting(session.tonight.book, cascade, stage) is some(sentence) {
        <li>{sentence}</li>
      }
    }
  </ol>
}
