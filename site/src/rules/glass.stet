// The round wall of the tank, and the drain that's set into the top of it.
import ./vector { Vector }

pub const radius_mm = 200.0

// The drain's screen covers the glass for this many radians on each side of the top.
pub const drain_half_angle = 0.24
pub const drain = Vector { x: 0.0, y: -1.0 }

// Two things that are nearer than this are touching.
pub const contact_gap = 0.004

// The radius of something that's in the water, as a share of the tank's radius.
pub type Radius = F64 where 0.0 <= it <= 0.25

// Whether all of a round body is inside the glass. That's false if its center isn't a number.
pub fn holds(center: Vector, radius: F64) -> Bool {
  center.x * center.x + center.y * center.y <= (1.0 - radius) * (1.0 - radius)
}

// Every claim about the glass rests on `holds`, so this says what it means in another way.
pub proof fn held_is_inside(center: Vector, radius: Radius) {
  require holds(center, radius)
  claim center.length() + radius <= 1.000000001
}

// Where a body ends up if it's carried toward `wanted`. Everything that moves goes through here.
pub fn confine(wanted: Vector, radius: Radius) -> Vector {
  claim holds(result, radius)
  claim if holds(wanted, radius) { identical(result, wanted) }

  if holds(wanted, radius) { return wanted }

  // No current goes this far in a step, but the rule has to hold for any number at all.
  if not (wanted.x.abs() <= 1000.0 and wanted.y.abs() <= 1000.0) { return Vector {} }

  // It stops a hair short, so that rounding can't leave it on the wrong side.
  scale = (0.999999 - radius) / wanted.length()
  Vector { x: wanted.x * scale, y: wanted.y * scale }
}

// The width of the water between a body and the glass.
pub fn gap(center: Vector, radius: F64) -> F64 { 1.0 - radius - center.length() }

pub fn is_touching(center: Vector, radius: F64) -> Bool {
  // That's within 0.8 mm.
  claim result == (1.0 - radius - center.length() < 0.004)

  gap(center, radius) < contact_gap
}

pub fn is_on_drain(center: Vector, radius: F64) -> Bool {
  claim if result { is_touching(center, radius) }

  is_touching(center, radius) and center.bearing().abs() < drain_half_angle
}
