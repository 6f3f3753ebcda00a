// Draws the inlets: a nozzle on the rim, and a plume that shows its aim and flow.
import browser
import ../rules/handles { Handle }
import ../rules/inlet { Inlet }
import ./shapes { Pen, segment, stroke }

const jet_color = "130 210 255"

pub fn draw_plume(pen: Pen, inlet: Inlet, time: F64) {
  (mouth, direction) = (inlet.mouth(), inlet.direction())
  length = 0.2 + 0.5 * inlet.strength()

  // Ripples spread as they leave the nozzle, and fade as they go.
  for i in 0..5 {
    along = (time * 0.3 + F64(i) / 5.0).floor_mod(1.0)
    angle = direction.y.atan2(direction.x)
    pen.begin_path()
    pen.arc(mouth.x, mouth.y, along * length, angle - 0.2, angle + 0.2)
    stroke(pen, "rgb({jet_color} / {0.55 * (1.0 - along) * inlet.strength().sqrt()})", 0.004)
  }
}

pub fn draw_nozzle(pen: Pen, inlet: Inlet, is_chosen: Bool) {
  (mouth, direction) = (inlet.mouth(), inlet.direction())
  pen.begin_path()
  segment(pen, mouth, Handle.tip.position(inlet) - direction * 0.022)
  stroke(pen, "rgb({jet_color} / {if is_chosen { 0.7 } else { 0.22 }})", 0.004)
  pen.begin_path()
  segment(pen, mouth, mouth + direction * 0.05)
  stroke(pen, if is_chosen { "rgb({jet_color})" } else { "#56749c" }, 0.026)
}
