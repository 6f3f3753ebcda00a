// Small helpers for drawing with vectors.
import browser
import math { tau }
import ../rules/vector { Vector }

pub type Pen = CanvasRenderingContext2D

// Sizes a square canvas to its place on the screen, clears it, and puts the origin in the middle.
// It then shows `extent` units on each side of that.
pub fn start_frame(canvas: HTMLCanvasElement, pen: Pen, extent: F64) {
  sharpness = min(window.device_pixel_ratio, 2.0)
  size = (F64(canvas.client_width) * sharpness).to_int_clamped(1, 2000)
  if canvas.width != size { canvas.width = size }
  if canvas.height != size { canvas.height = size }
  middle = F64(size) / 2.0
  pen.set_transform(middle / extent, 0, 0, middle / extent, middle, middle)
  pen.clear_rect(-extent, -extent, 2.0 * extent, 2.0 * extent)
  pen.line_cap = :round
  pen.line_join = :round
}

pub fn circle(pen: Pen, center: Vector, radius: F64) {
  pen.begin_path()
  pen.arc(center.x, center.y, radius, 0, tau)
}

pub fn disc(pen: Pen, center: Vector, radius: F64, color: Str) {
  circle(pen, center, radius)
  pen.fill_style = color
  pen.fill()
}

// Many discs as one shape, which is faster, and no brighter where they overlap.
pub fn dots(pen: Pen, centers: [Vector], radius: F64, color: Str) {
  pen.begin_path()
  for center in centers {
    pen.move_to(center.x + radius, center.y)
    pen.arc(center.x, center.y, radius, 0, tau)
  }

  pen.fill_style = color
  pen.fill()
}

// A soft spot of light, which fades from its middle to nothing.
pub fn glow(pen: Pen, center: Vector, radius: F64, rgb: Str, alpha: F64) {
  light = pen.create_radial_gradient(center.x, center.y, 0, center.x, center.y, radius)
  light.add_color_stop(0, "rgb({rgb} / {alpha})")
  light.add_color_stop(1, "rgb({rgb} / 0)")
  circle(pen, center, radius)
  pen.fill_style = light
  pen.fill()
}

// Adds a straight line to the path that's being built.
pub fn segment(pen: Pen, from: Vector, to: Vector) {
  pen.move_to(from.x, from.y)
  pen.line_to(to.x, to.y)
}

// Begins a path through these points.
pub fn trace_through(pen: Pen, points: [Vector]) {
  pen.begin_path()
  for point in points { pen.line_to(point.x, point.y) }
}

pub fn stroke(pen: Pen, color: Str, width: F64) {
  pen.stroke_style = color
  pen.line_width = width
  pen.stroke()
}
