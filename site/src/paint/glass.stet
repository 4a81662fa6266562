// The parts of a pane that stay still: the view, the frost, the grooves, the frame and the sill.
import browser
import math { pi }
import random
import ../rules/channel { Groove }
import ./layout {
  Course, dish_y, frame_width, frost_bottom, frost_top, levels, pane_height, sill_top,
}
import ./pen { Pen, disc, glow, oval, trace_line, wash }
import ./town { Hour }

// `view_left` is how far along the view of the town this pane begins.
pub data Glass { width: F64, view_left: F64, hour: Hour, courses: List<Course> }

pub fn paint_glass(pen: Pen, glass: Glass) {
  pen.line_cap = :round
  pen.line_join = :round
  pen.save()
  pen.translate(-glass.view_left, 0)
  town.paint_town(pen, glass.hour)
  pen.restore()
  if glass.hour == :night { paint_frost(pen, glass) }
  for course in glass.courses { paint_grooves(pen, course) }
  paint_woodwork(pen, glass.width)
  for course in glass.courses { paint_saucer(pen, course.dish_x) }
}

fn paint_frost(pen: Pen, glass: Glass) {
  (clear, mist) = ("rgb(190 215 245 / 0)", "rgb(190 215 245 / 0.24)")
  pen.fill_style =
    wash(pen, frost_top - 14.0, frost_bottom + 14.0, [clear] + List.filled(8, mist) + [clear])
  pen.fill_rect(0, 0, glass.width, sill_top)

  var rng = random.new(glass.view_left.to_int_clamped())
  height = frost_bottom - frost_top
  for _ in 0..1400 {
    (x, y) = (rng.float() * glass.width, frost_top + rng.float() * height)
    disc(pen, x, y, 0.3 + 0.6 * rng.float(), "rgb(230 242 255 / 0.16)")
  }

  pen.stroke_style = "rgb(228 241 255 / 0.2)"
  pen.line_width = 0.6
  for i in 0..16 {
    y = frost_top + 45.0 + (height - 50.0) * F64(i) / 15.0
    rise = 0.15 + 0.8 * rng.float()
    (x, angle) = if i % 2 == 0 { (0.0, -rise) } else { (glass.width, pi + rise) }
    pen.begin_path()
    trace_fern(pen, x, y, angle, 45.0 + 3.0 * F64(i) + 30.0 * rng.float())
    pen.stroke()
  }
}

// A frond of frost is a stem with smaller fronds along both sides.
fn trace_fern(pen: Pen, x: F64, y: F64, angle: F64, length: F64) {
  (dx, dy) = (length * angle.cos(), length * angle.sin())
  pen.move_to(x, y)
  pen.line_to(x + dx, y + dy)
  if length < 9.0 { return }
  for i in 1..8 {
    along = F64(i) / 8.0
    for turn in [-0.8, 0.8] {
      trace_fern(pen, x + dx * along, y + dy * along, angle + turn, length * 0.34 * (1.05 - along))
    }
  }
}

// Every edge is drawn before any bed, so that grooves open into each other where they join.
fn paint_grooves(pen: Pen, course: Course) {
  stroke_grooves(pen, course, false, 4.6, "#8ea6cf")
  stroke_grooves(pen, course, true, 10.0, "#d9c493")
  stroke_grooves(pen, course, false, 2.6, "#1b2752")
  stroke_grooves(pen, course, true, 7.4, "#141c42")
}

fn stroke_grooves(pen: Pen, course: Course, is_deep: Bool, width: F64, color: Str) {
  pen.line_width = width
  pen.stroke_style = color
  for groove in 0..course.channel.width {
    for level in 0..course.last_level(groove) {
      if course.is_deep_below(groove, level) != is_deep { continue }
      trace_groove(pen, course, groove, levels[level], levels[level + 1])
      pen.stroke()
    }
  }
}

// Traces a groove between two heights. It stops at the foot of the glass.
pub fn trace_groove(pen: Pen, course: Course, groove: Groove, from: F64, to: F64) {
  steps = 24
  trace_line(pen, List.filled_by(steps + 1, i => {
    y = min(from + (to - from) * F64(i) / F64(steps), sill_top - 2.0)
    (course.x_at(groove, y), y)
  }))
}

fn paint_woodwork(pen: Pen, width: F64) {
  pen.fill_style = wash(pen, 0.0, sill_top, ["#33200f", "#52341a"])
  pen.fill_rect(0, 0, width, frame_width)
  pen.fill_rect(0, 0, frame_width, sill_top)
  pen.fill_rect(width - frame_width, 0, frame_width, sill_top)
  pen.fill_style = wash(pen, sill_top, pane_height, ["#442a14", "#7b4f27", "#96632f"])
  pen.fill_rect(0, sill_top, width, pane_height)
  pen.fill_style = "rgb(40 20 5 / 0.14)"
  for depth in [15.0, 24.0, 39.0, 45.0, 58.0] { pen.fill_rect(0, sill_top + depth, width, 0.8) }
  pen.fill_style = "#2c1a0b"
  pen.fill_rect(0, sill_top, width, 4)
  pen.fill_style = wash(pen, pane_height - 8.0, pane_height, ["#c08c4c", "#5d3a1a", "#3a230f"])
  pen.fill_rect(0, pane_height - 8.0, width, 10)
}

fn paint_saucer(pen: Pen, x: F64) {
  glow(pen, x, dish_y, 52.0, "255 200 120", 0.3)
  oval(pen, x + 2.0, dish_y + 7.0, 40.0, 20.0, "rgb(30 14 0 / 0.4)")
  oval(pen, x, dish_y + 3.0, 39.0, 20.0, "#b5a587")
  oval(pen, x, dish_y, 40.0, 20.0, "#f5eedd")
  oval(pen, x, dish_y, 33.0, 15.5, "#d2c7ae")
  oval(pen, x, dish_y + 1.5, 31.0, 14.0, "#e9e0cb")
}
