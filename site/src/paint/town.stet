// The view from the window. It's one picture, and each pane shows a third of it.
import browser
import random { Rng }
import ./layout { pane_width, sill_top }
import ./pen { Pen, disc, glow, polygon, wash }

const view_width = 3.0 * pane_width

pub table Hour | hills: Str | far_roofs: Str | near_roofs: Str {
  night        | "#1c3159"  | "#152446"      | "#0b142c"
  dawn         | "#8a5680"  | "#5c3c6b"      | "#33254b"
}

pub fn paint_town(pen: Pen, hour: Hour) {
  match hour {
    :night => paint_night_sky(pen)
    :dawn => paint_dawn_sky(pen)
  }

  paint_hills(pen, hour.hills)

  // The seed is fixed so that the three panes agree on where the houses are.
  var rng = random.new(11)
  paint_street(pen, 328.0, 0.7, hour.far_roofs, edit rng)
  paint_street(pen, 358.0, 1.0, hour.near_roofs, edit rng)
}

fn paint_night_sky(pen: Pen) {
  pen.fill_style = wash(pen, 0.0, sill_top, ["#090d2b", "#131d4d", "#1f3a6e", "#35658a"])
  pen.fill_rect(0, 0, view_width, sill_top)
  var rng = random.new(3)
  for _ in 0..220 {
    (x, y) = (rng.float() * view_width, rng.float() * 270.0)
    disc(pen, x, y, 0.4 + 0.7 * rng.float(), "rgb(255 250 230 / {0.2 + 0.6 * rng.float()})")
  }

  glow(pen, 790.0, 160.0, 190.0, "190 210 255", 0.35)
  disc(pen, 790.0, 160.0, 33.0, "#d9dcd6")
  for (x, y, radius) in [
    (779.0, 150.0, 8.0), (801.0, 171.0, 6.0), (803.0, 147.0, 3.5), (782.0, 176.0, 3.0),
  ] {
    disc(pen, x, y, radius, "#c3c8c9")
  }
}

fn paint_dawn_sky(pen: Pen) {
  pen.fill_style = wash(pen, 0.0, sill_top, ["#23306b", "#4b4585", "#9c5b8c", "#ee8f76", "#ffd08a"])
  pen.fill_rect(0, 0, view_width, sill_top)
  glow(pen, 545.0, 286.0, 260.0, "255 205 130", 0.6)
  disc(pen, 545.0, 286.0, 30.0, "#ffeab8")
}

fn paint_hills(pen: Pen, color: Str) {
  ridge = List.filled_by(79, i => {
    x = F64(i) * 12.0
    (x, 288.0 + 16.0 * (x / 75.0).sin() + 7.0 * (x / 31.0).cos())
  })

  polygon(pen, ridge + [(view_width, sill_top), (0.0, sill_top)], color)
}

fn paint_street(pen: Pen, eaves: F64, scale: F64, color: Str, edit rng: Rng) {
  var left = -10.0
  while left < view_width {
    is_tower = rng.chance(0.13)
    width = scale * (if is_tower { 20.0 } else { 30.0 + 22.0 * rng.float() })
    top = eaves - scale * (if is_tower { 48.0 } else { 20.0 * rng.float() })
    peak = top - width * (if is_tower { 1.7 } else { 0.5 })
    (middle, right) = (left + width / 2.0, left + width)
    polygon(pen, [(left - 3.0, top + 1.0), (middle, peak), (right + 3.0, top + 1.0)], color)
    pen.fill_rect(left, top, width + 1.0, sill_top - top)
    if not is_tower {
      pen.fill_rect(right - 9.0 * scale, peak + 3.0, 5.0 * scale, top - peak)
    }

    if rng.chance(0.55) { paint_lit_window(pen, middle, top + 8.0, scale) }
    left = right
  }
}

fn paint_lit_window(pen: Pen, x: F64, y: F64, scale: F64) {
  glow(pen, x, y, 14.0 * scale, "255 190 90", 0.4)
  pen.fill_style = "#f3bd68"
  pen.fill_rect(x - 2.0 * scale, y - 3.0 * scale, 4.0 * scale, 6.0 * scale)
}
