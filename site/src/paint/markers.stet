// Draws the marks that point things out: which jelly is being watched, and which was just knocked.
import browser
import ../rules/jelly { Jelly, limp_seconds }
import ./shapes { Pen, circle, glow, stroke }

// This is the circle by which it touches things.
pub fn draw_watched(pen: Pen, jelly: Jelly) {
  circle(pen, jelly.center, jelly.radius())
  stroke(pen, "rgb(214 232 250 / 0.85)", 0.007)
}

// The rim flushes red where a jelly has met it. That's kept off the animal, to leave it colorless.
pub fn draw_knock(pen: Pen, jelly: Jelly) {
  freshness = 1.0 - jelly.since_knock / limp_seconds
  if freshness <= 0.0 { return }
  spot = jelly.center.direction()
  glow(pen, spot * 1.05, 0.11, "255 90 90", 0.8 * freshness)
  angle = spot.y.atan2(spot.x)
  pen.begin_path()
  pen.arc(0, 0, 1.002, angle - 0.1, angle + 0.1)
  stroke(pen, "rgb(255 139 139 / {freshness})", 0.008)
}
