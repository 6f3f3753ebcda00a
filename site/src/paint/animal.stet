// Draws a comb jelly. Its flesh is colorless, so any rainbow on it comes from a shimmering paddle.
import browser
import math { pi, tau }
import ../rules/anatomy { Glint, Mark }
import ../rules/condition { Kind }
import ../rules/glass
import ../rules/jelly { Jelly }
import ../rules/paddles
import ../rules/vector { Vector }
import ./shapes { Pen, disc, glow, segment, stroke, trace_through }

const flesh = "196 222 244"

// In the dark there's no light to scatter, and the rows glow in this one hue of their own.
const night_hue = 168.0

// The clock that drives the shimmer, and how dark it is, from 0 to 1.
pub data Light { time: F64, darkness: F64 }

// Draws a jelly at its place in the tank.
pub fn draw_in_tank(pen: Pen, jelly: Jelly, light: Light) {
  scale = half_length(jelly)
  pen.save()
  pen.translate(jelly.center.x, jelly.center.y)
  pen.rotate(jelly.heading)
  pen.scale(scale, scale)
  draw(pen, jelly, light)
  pen.restore()
}

fn half_length(jelly: Jelly) -> F64 { F64(jelly.condition.length) / 2.0 / glass.radius_mm }

// How far the whole animal reaches, in its own frame.
pub fn reach(jelly: Jelly) -> F64 { jelly.radius() / half_length(jelly) }

// Draws a jelly in its own frame, which rules/anatomy.stet describes.
pub fn draw(pen: Pen, jelly: Jelly, light: Light) {
  // A rainbow is painted only for a paddle that's intact and beating, and as often as there is one.
  claim before draw_shimmer(_, mark, _, _) {
    jelly.condition.paddles.tear_at(mark.row, mark.seat) == 0
      and paddles.is_beating(jelly.stroke, mark.row)
  }

  claim draw_shimmer.calls.size == jelly.condition.paddles.at_work(jelly.stroke)

  // Every other line is the color of flesh.
  claim before stroke(_, color, _) { color.starts_with("rgb(196 222 244 / ") }

  own_time = light.time + F64(jelly.id) * 1.7
  pen.save()
  pen.global_composite_operation = :lighter
  pen.global_alpha = 1.0 - 0.7 * light.darkness
  draw_body(pen, jelly.condition.kind())
  for side in [-1.0, 1.0] {
    match jelly.condition.kind() {
      :adult => draw_lobe(pen, side, own_time)
      :hatchling => draw_tentacle(pen, side, reach(jelly), own_time)
      :gooseberry => draw_long_tentacle(pen, side, reach(jelly), own_time)
    }
  }

  draw_gut(pen, jelly.condition.meals)
  pen.global_alpha = 1

  // Any but a lobed adult is only a few pixels long, so it gets fewer and bolder combs.
  combs = if jelly.has_lobes() { 4 } else { 2 }
  for mark in anatomy.marks(jelly, light.time) { draw_paddle(pen, mark, combs, light.darkness) }
  pen.restore()
}

// Clear flesh shows most at its edge, where the eye looks through more of it.
fn draw_body(pen: Pen, kind: Kind) {
  glow(pen, Vector {}, 1.0, "110 160 230", 0.14)
  trace_through(pen, List.filled_by(41, i => anatomy.skin(kind, F64(i) * tau / 40.0, pi / 2.0)))
  pen.fill_style = "rgb({flesh} / 0.06)"
  pen.fill()
  pen.save()
  pen.clip()
  stroke(pen, "rgb({flesh} / 0.05)", 0.3)
  stroke(pen, "rgb({flesh} / 0.07)", 0.12)
  pen.restore()
  stroke(pen, "rgb({flesh} / 0.26)", if kind == :adult { 0.014 } else { 0.035 })

  // A gooseberry is firm and glassy, so its edge is much brighter.
  if kind == :gooseberry { stroke(pen, "rgb({flesh} / 0.5)", 0.07) }
  disc(pen, Vector { y: 0.88 }, 0.028, "rgb({flesh} / 0.7)")
}

// One of the two lobes that an adult holds open around its mouth.
fn draw_lobe(pen: Pen, side: F64, time: F64) {
  open = 0.035 * (time * 0.8 + side * 0.4).sin()
  pen.begin_path()
  pen.move_to(side * 0.44, 0.35)
  pen.bezier_curve_to(side * (0.86 + open), -0.1, side * (0.86 + open), -0.7, side * 0.36, -0.9)
  pen.bezier_curve_to(side * (0.06 + open), -1.0, side * 0.06, -0.5, side * 0.2, -0.1)
  pen.quadratic_curve_to(side * 0.28, 0.15, side * 0.44, 0.35)
  pen.fill_style = "rgb({flesh} / 0.075)"
  pen.fill()
  stroke(pen, "rgb({flesh} / 0.26)", 0.012)
}

// A hatchling's tentacle curls out to the edge of its reach, with a fringe of sticky threads.
fn draw_tentacle(pen: Pen, side: F64, reach: F64, time: F64) {
  points = List.filled_by(15, i => {
    along = F64(i) / 14.0
    sway = 0.16 * along * (time * 1.1 - along * 5.0 + side).sin()
    Vector.toward(side * (2.5 - 1.5 * along * along + sway))
      * (0.6 + (reach * 0.97 - 0.6) * (along * pi / 2.0).sin())
  })

  trace_through(pen, points)
  stroke(pen, "rgb({flesh} / 0.42)", 0.04)
  pen.begin_path()
  for point in points[3..] {
    segment(pen, point, point * 0.86 + point.turned_right() * (side * 0.06))
  }

  stroke(pen, "rgb({flesh} / 0.22)", 0.028)
}

// A gooseberry's tentacle winds out to the edge of its reach, fringed on both sides like a feather.
fn draw_long_tentacle(pen: Pen, side: F64, reach: F64, time: F64) {
  // Its lines are sized by this, so that they're the same in the tank whatever the berry's size.
  span = reach - 1.0
  points = List.filled_by(29, i => {
    along = F64(i) / 28.0
    sway = 0.16 * along * (time * 0.9 - along * 8.0 + side).sin()
    Vector.toward(side * pi / 2.0 + 3.0 * along * along.sqrt() + sway)
      * (0.75 + (reach * 0.97 - 0.75) * along.pow(0.6))
  })

  trace_through(pen, points)
  stroke(pen, "rgb({flesh} / 0.65)", 0.04 * span)
  pen.begin_path()
  for point in points[3..] {
    outward = point.direction() * (0.26 * span)
    lag = outward.turned_right() * 0.6
    for tip in [point + lag + outward, point + lag - outward] {
      segment(pen, point, tip * min(1.0, reach * 0.98 / tip.length()))
    }
  }

  stroke(pen, "rgb({flesh} / 0.36)", 0.022 * span)
}

// Each speck that it has eaten today shows through its body.
fn draw_gut(pen: Pen, meals: Int) {
  pen.begin_path()
  pen.ellipse(0, 0.05, 0.085, 0.62, 0, 0, tau)
  pen.fill_style = "rgb({flesh} / 0.09)"
  pen.fill()
  for i in 0..meals {
    spot = Vector { x: 0.04 * (F64(i) * 2.4).sin(), y: 0.45 - F64(i) * 0.085 }
    disc(pen, spot, 0.04, "rgb(255 176 96 / 0.75)")
  }
}

fn draw_paddle(pen: Pen, mark: Mark, combs: Int, darkness: F64) {
  nearness = 0.64 + 0.36 * mark.depth
  match mark.look {
    :shimmering(glint) => {
      hue = glint.hue + (night_hue - glint.hue) * 0.9 * darkness
      draw_shimmer(pen, mark, combs, Glint { hue, brightness: glint.brightness * nearness })
    }
    :resting => {
      trace_combs(pen, mark, combs)
      stroke(pen, "rgb({flesh} / {0.3 * nearness})", 0.1 / F64(combs))
    }
    :torn => {
      // All that's left is a ragged stub.
      middle = (mark.from + mark.to) / 2.0
      stub = Vector.toward(F64(mark.row * 5 + mark.seat * 2)) * 0.035
      pen.begin_path()
      segment(pen, middle - stub, middle + stub)
      stroke(pen, "rgb({flesh} / {0.3 * nearness})", 0.018)
    }
  }
}

fn draw_shimmer(pen: Pen, mark: Mark, combs: Int, glint: Glint) {
  // Reading a color is the slowest part of a frame, and the browser remembers those that it has
  // seen. So the hue is rounded, and the halo and the combs share it.
  pen.stroke_style = "hsl({(glint.hue / 6.0).to_int_clamped(0, 60) * 6} 100% 60%)"

  // The halo has square ends, so that it can't spill onto a torn paddle beside this one.
  pen.begin_path()
  segment(pen, mark.from, mark.to)
  pen.line_cap = :butt
  pen.line_width = 0.11
  pen.global_alpha = 0.26 * glint.brightness
  pen.stroke()

  trace_combs(pen, mark, combs)
  pen.line_cap = :round
  pen.line_width = 0.13 / F64(combs)
  pen.global_alpha = glint.brightness
  pen.stroke()
  pen.global_alpha = 1
}

// The little combs that lie across the row. They look narrower toward the edge of the body.
fn trace_combs(pen: Pen, mark: Mark, combs: Int) {
  run = mark.to - mark.from
  half = run.direction().turned_right() * (0.008 + 0.018 * mark.depth.abs())
  pen.begin_path()
  for i in 0..combs {
    middle = mark.from + run * ((F64(i) + 0.5) / F64(combs))
    segment(pen, middle - half, middle + half)
  }
}
