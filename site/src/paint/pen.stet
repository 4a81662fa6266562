// The strokes that every picture is made of.
import browser
import math { tau }

pub type Pen = CanvasRenderingContext2D

// Wipes a canvas, matches it to the screen's pixels, and makes it `width` units across.
pub fn prepare(canvas: HTMLCanvasElement, width: F64) -> Pen? {
  across = (F64(canvas.client_width) * window.device_pixel_ratio).to_int_clamped(1, 4096)
  down = (F64(canvas.client_height) * window.device_pixel_ratio).to_int_clamped(1, 4096)
  if canvas.width != across or canvas.height != down {
    canvas.width = across
    canvas.height = down
  }

  pen = try canvas.get_context("2d")
  pen.reset_transform()
  pen.clear_rect(0, 0, across, down)
  pen.scale(F64(across) / width, F64(across) / width)
  pen
}

pub fn disc(pen: Pen, x: F64, y: F64, radius: F64, color: Str) {
  oval(pen, x, y, radius, radius, color)
}

pub fn oval(pen: Pen, x: F64, y: F64, across: F64, down: F64, color: Str) {
  pen.fill_style = color
  pen.begin_path()
  pen.ellipse(x, y, across, down, 0, 0, tau)
  pen.fill()
}

pub fn ring(pen: Pen, x: F64, y: F64, radius: F64, color: Str, thickness: F64 = 1.0) {
  pen.stroke_style = color
  pen.line_width = thickness
  pen.begin_path()
  pen.arc(x, y, radius, 0, tau)
  pen.stroke()
}

// A soft light. `rgb` is three numbers, such as "255 200 120".
pub fn glow(pen: Pen, x: F64, y: F64, radius: F64, rgb: Str, strength: F64) {
  light = pen.create_radial_gradient(x, y, 0, x, y, radius)
  light.add_color_stop(0, "rgb({rgb} / {strength})")
  light.add_color_stop(0.4, "rgb({rgb} / {strength * 0.4})")
  light.add_color_stop(1, "rgb({rgb} / 0)")
  pen.fill_style = light
  pen.fill_rect(x - radius, y - radius, 2.0 * radius, 2.0 * radius)
}

// A gradient through evenly spaced colors, from top to bottom.
pub fn wash(pen: Pen, top: F64, bottom: F64, colors: [Str]) -> CanvasGradient {
  gradient = pen.create_linear_gradient(0, top, 0, bottom)
  for i, color in colors {
    gradient.add_color_stop(F64(i) / F64(colors.size - 1), color)
  }

  gradient
}

pub fn trace_line(pen: Pen, points: [(F64, F64)]) {
  pen.begin_path()
  for (x, y) in points { pen.line_to(x, y) }
}

pub fn polygon(pen: Pen, points: [(F64, F64)], color: Str) {
  trace_line(pen, points)
  pen.fill_style = color
  pen.fill()
}
