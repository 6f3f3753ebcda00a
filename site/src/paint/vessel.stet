// Draws the tank itself: the water, the frame around it and the drain.
import browser
import math { pi }
import ../rules/glass
import ../rules/vector { Vector }
import ./shapes { Pen, circle, segment, stroke, trace_through }

const frame_width = 0.09

pub fn draw_water(pen: Pen) {
  water = pen.create_radial_gradient(0, -0.45, 0, 0, -0.1, 1.15)
  water.add_color_stop(0, "#0b2748")
  water.add_color_stop(0.55, "#06162f")
  water.add_color_stop(1, "#020818")
  circle(pen, Vector {}, 1.0)
  pen.fill_style = water
  pen.fill()
}

// Faint shafts from a lamp above the tank, which sway as if the surface were rippling.
pub fn draw_shafts(pen: Pen, time: F64) {
  lamp = Vector { x: -0.25, y: -1.9 }
  light = pen.create_linear_gradient(0, -1, 0, 0.8)
  light.add_color_stop(0, "rgb(120 190 255 / 0.028)")
  light.add_color_stop(1, "rgb(120 190 255 / 0)")
  pen.fill_style = light
  for i in 0..9 {
    shaft = F64(i)
    bearing = pi + 0.2 - 0.085 * shaft + 0.04 * (time * 0.21 + shaft * 2.1).sin()
    spread = 0.05 + 0.03 * (time * 0.33 + shaft * 1.3).sin()
    (left, right) = (Vector.toward(bearing + spread), Vector.toward(bearing - spread))
    trace_through(pen, [lamp, lamp + left * 3.2, lamp + right * 3.2])
    pen.fill()
  }
}

pub fn draw_frame(pen: Pen) {
  metal = pen.create_linear_gradient(-0.6, -1, 0.6, 1)
  metal.add_color_stop(0, "#2a3a52")
  metal.add_color_stop(0.5, "#141d2e")
  metal.add_color_stop(1, "#1b273b")
  circle(pen, Vector {}, 1.0 + frame_width / 2.0)
  pen.stroke_style = metal
  pen.line_width = frame_width
  pen.stroke()
  circle(pen, Vector {}, 1.0 + frame_width)
  stroke(pen, "rgb(150 185 230 / 0.2)", 0.003)
  circle(pen, Vector {}, 1.002)
  stroke(pen, "rgb(150 205 255 / 0.5)", 0.004)
  draw_graduations(pen)
  draw_drain(pen)
}

fn draw_graduations(pen: Pen) {
  pen.begin_path()
  for degrees in 20..=340 by 5 {
    outward = Vector.toward(F64(degrees).to_radians())
    segment(pen, outward * (if degrees % 30 == 0 { 1.05 } else { 1.07 }), outward * 1.083)
  }

  stroke(pen, "rgb(160 195 235 / 0.25)", 0.003)
}

fn draw_drain(pen: Pen) {
  half = glass.drain_half_angle
  pen.line_cap = :butt
  pen.begin_path()
  pen.arc(0, 0, 1.036, -pi / 2.0 - half, -pi / 2.0 + half)
  stroke(pen, "#03060d", 0.072)
  pen.begin_path()
  for i in -11..=11 {
    outward = Vector.toward(half * F64(i) / 11.0)
    segment(pen, outward, outward * 1.072)
  }

  stroke(pen, "#55688a", 0.006)
  pen.line_cap = :round
}
