// The parts of a pane that move: the drops, their trails, their meetings and the puddles.
import browser
import math { pi, tau }
import ../rules/book { Reaction }
import ../rules/channel { Groove, Stage, stage_count }
import ../rules/flow { Glimpse }
import ./glass { trace_groove }
import ./layout { Course, dish_y, ease, levels }
import ./pen { Pen, disc, glow, ring }
import ./potion { paint_drop, paint_puddle, rgb_of }

// `is_still` is for reduced motion. The drops run all the same, since they're the game.
pub fn paint_glimpse(pen: Pen, course: Course, glimpse: Glimpse, now_ms: F64, is_still: Bool) {
  seconds = if is_still { 0.0 } else { now_ms / 1000.0 }
  pen.line_cap = :round
  pen.line_join = :round
  leg = glimpse.flow.leg()
  for groove in 0..course.channel.width { paint_trail(pen, course, glimpse, groove) }
  if 1 <= leg <= stage_count and glimpse.has_meeting(leg - 1) {
    paint_meeting(pen, course, glimpse, leg - 1, is_still)
  }

  for groove in 0..course.channel.width {
    look = glimpse.drop_in(groove) else continue
    y = height_of(glimpse)
    pen.save()
    pen.translate(course.x_at(groove, y), y)
    pen.scale(1.0 + y / 800.0, 1.0 + y / 800.0)
    paint_drop(pen, look, (glimpse.flow.fraction() * pi).sin(), seconds)
    pen.restore()
  }

  if glimpse.dish() is some(look) {
    pen.save()
    pen.translate(course.dish_x, dish_y)
    paint_puddle(
      pen,
      look,
      if glimpse.flow.is_finished() { 1.0 } else { glimpse.flow.fraction() },
      seconds,
    )
    pen.restore()
  }
}

// Like rain on a window, the drops gather at each stage and then run.
fn height_of(glimpse: Glimpse) -> F64 {
  if glimpse.flow.has_landed() { return dish_y }
  leg = glimpse.flow.leg()
  levels[leg] + (levels[leg + 1] - levels[leg]) * ease(glimpse.flow.fraction(), 0.1, 1.0)
}

fn paint_trail(pen: Pen, course: Course, glimpse: Glimpse, groove: Groove) {
  for leg in 0..=min(glimpse.flow.leg(), stage_count) {
    color = glimpse.trail(groove, leg) else continue
    pen.stroke_style = "rgb({rgb_of(color)})"
    pen.line_width = if course.is_deep_below(groove, leg) { 5.0 } else { 2.6 }
    trace_groove(pen, course, groove, levels[leg], min(levels[leg + 1], height_of(glimpse)))
    pen.stroke()
  }
}

table flash_of(reaction: Reaction) -> Str {
  :turn(:red)    => "255 80 90"
  :turn(:yellow) => "255 220 60"
  :turn(:blue)   => "80 150 255"
  :fizz          => "210 250 255"
  :make(_)       => "255 235 250"
}

// Every meeting makes a ripple. If its reaction can be seen, that throws sparks too.
fn paint_meeting(pen: Pen, course: Course, glimpse: Glimpse, stage: Stage, is_still: Bool) {
  junction = course.channel.junctions[stage] else return
  y = levels[stage + 1]
  x = course.x_at(junction.deep, y)
  age = glimpse.flow.fraction()
  (reach, opacity) = (age.sqrt(), 1.0 - age)
  ring(pen, x, y, 8.0 + 18.0 * reach, "rgb(235 245 255 / {0.8 * opacity})", thickness: 1.5)

  if is_still { return }
  rgb = flash_of(glimpse.reaction(stage) else return)
  glow(pen, x, y, 30.0 + 45.0 * reach, rgb, opacity)
  for i in 0..18 {
    angle = F64(i) * tau / 18.0
    distance = reach * (26.0 + 10.0 * F64(i % 3))
    fall = 14.0 * age * age
    disc(
      pen,
      x + distance * angle.cos(),
      y + distance * angle.sin() + fall,
      2.8 * opacity,
      "rgb({rgb})",
    )
  }
}
