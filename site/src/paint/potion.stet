// How a potion looks: as a running drop, and as a puddle in a dish.
import browser
import math { tau }
import ../rules/drop { Color, Look }
import ../rules/substance { Compound }
import ./layout { ease }
import ./pen { Pen, disc, glow, oval, polygon, ring, wash }

pub table rgb_of(color: Color) -> Str {
  :clear  => "184 212 234"
  :red    => "230 48 62"
  :yellow => "250 208 30"
  :blue   => "40 108 240"
  :orange => "248 130 24"
  :green  => "40 176 88"
  :violet => "152 68 222"
  :brown  => "116 72 40"
}

// These two draw around the pen's origin. `seconds` only moves the bubbles.
pub fn paint_drop(pen: Pen, look: Look, stretch: F64, seconds: F64) {
  rgb = rgb_of(look.color)
  glow(pen, 0.0, 0.0, 26.0, rgb, 0.6)
  pen.fill_style = "rgb({rgb})"
  pen.begin_path()
  pen.arc(0, 0, 8, -0.5, 0.5 + tau / 2.0)
  pen.line_to(0, -12.0 - 9.0 * stretch)
  pen.fill()
  oval(pen, -3.0, -1.5, 1.6, 2.8, "rgb(255 255 255 / 0.85)")
  pen.scale(0.5, 0.5)
  if look.compound is some(compound) { paint_compound(pen, compound) }
  if look.is_fizzing { paint_bubbles(pen, seconds) }
}

// `spread` goes from 0 to 1 as the puddle fills its dish.
pub fn paint_puddle(pen: Pen, look: Look, spread: F64, seconds: F64) {
  size = 0.3 + 0.7 * ease(spread, 0.0, 0.5)
  pen.scale(size, size)
  oval(pen, 0.0, 1.0, 31.0, 14.0, "rgb({rgb_of(look.color)})")
  pen.fill_style =
    wash(pen, -13.0, 15.0, ["rgb(0 0 40 / 0.3)", "rgb(0 0 0 / 0)", "rgb(255 255 255 / 0.25)"])
  pen.fill()
  oval(pen, -17.0, -3.0, 6.0, 1.6, "rgb(255 255 255 / 0.55)")
  if look.compound is some(compound) {
    oval(pen, 0.0, 6.0, 13.0, 4.0, "rgb(0 0 30 / 0.3)")
    pen.translate(0, -6)
    paint_compound(pen, compound)
    pen.translate(0, 6)
  }

  if look.is_fizzing { paint_bubbles(pen, seconds) }
}

fn paint_bubbles(pen: Pen, seconds: F64) {
  for i in 0..14 {
    // Multiples of an irrational number scatter the bubbles evenly.
    scatter = (F64(i) * 0.618).floor_mod(1.0)
    age = (seconds * (0.6 + 0.4 * scatter) + F64(i) * 0.37).floor_mod(1.0)
    x = (scatter - 0.5) * 46.0 + 2.5 * (age * 9.0).sin()
    y = 8.0 - age * 44.0
    radius = 1.6 + F64(i % 3) + age
    opacity = 1.0 - ease(age, 0.6, 1.0)
    disc(pen, x, y, radius + 1.0, "rgb(30 60 110 / {0.3 * opacity})")
    ring(pen, x, y, radius, "rgb(255 255 255 / {opacity})", thickness: 1.2)
  }
}

fn paint_compound(pen: Pen, compound: Compound) {
  glow(pen, 0.0, 0.0, 24.0, "255 250 235", 0.5)
  pen.line_width = 1.1
  pen.stroke_style = "#4a3560"
  match compound {
    :pearl => paint_pearl(pen)
    :quartz => paint_quartz(pen)
    else => paint_star(pen)
  }
}

fn paint_pearl(pen: Pen) {
  disc(pen, 0.0, 0.0, 12.0, "#d5bfd8")
  pen.stroke()
  disc(pen, -1.2, -1.5, 9.6, "#fbeff4")
  disc(pen, -4.0, -5.0, 3.0, "white")
}

fn paint_quartz(pen: Pen) {
  for (lean, size) in [(-0.6, 0.7), (0.65, 0.62), (0.05, 1.0)] {
    pen.save()
    pen.translate(0, 12)
    pen.rotate(lean)
    pen.scale(size, size)
    polygon(pen, [(-4.0, 0.0), (-7.0, -22.0), (0.0, -32.0), (7.0, -22.0), (4.0, 0.0)], "#c3abef")
    pen.stroke()
    polygon(pen, [(-3.5, 0.0), (-6.3, -22.0), (0.0, -31.0), (0.5, 0.0)], "#f5efff")
    pen.restore()
  }
}

fn paint_star(pen: Pen) {
  points = List.filled_by(11, i => {
    (angle, radius) = (F64(i) * tau / 10.0, if i % 2 == 0 { 16.5 } else { 7.5 })
    (radius * angle.sin(), -radius * angle.cos())
  })

  polygon(pen, points, "#fff6cf")
  pen.stroke()
}
