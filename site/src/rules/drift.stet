// How the water carries each kind of body. None of them follows it exactly, and the ways in which
// they slip are what the keeper has to tune for.
import ./current { Current }
import ./glass
import ./vector { Vector }

// - `fling` is how far a body lags when the water bends, in seconds. An adult swings wide, toward
//   the glass, and a hatchling is light enough to be drawn into the eye of an eddy.
// - `sinking` is its speed downward in still water.
// - `cushion` is how well water that's sliding along the glass holds it off.
//
// A gooseberry floats and rides high, and only a brisk sweep along the glass keeps it off the
// drain.
pub table Drifter | fling: F64 | sinking: F64 | cushion: F64 {
  adult           | 0.9        | 0.008        | 0.38
  hatchling       | -0.9       | -0.006       | 0.3
  gooseberry      | 1.3        | -0.028       | 0.75
  prey            | 0.2        | 0.002        | 0.08
}

const cushion_depth = 0.22
const suction_range = 0.3
const suction_speed = 0.035

// The water's bend is measured by looking this many seconds downstream.
const look_ahead = 0.1

// The velocity at which a body moves over the next `seconds`, if it doesn't swim.
pub fn Drifter.velocity(
  self,
  current: Current,
  center: Vector,
  radius: F64,
  seconds: F64,
) -> Vector {
  water = current.at(center)
  bend = (current.at(center + water * look_ahead) - water) / look_ahead

  // Following the bend for half of the step keeps a long step from spiraling outward by itself.
  carried = water + bend * (seconds / 2.0 - @fling)
  carried + Vector { y: @sinking } + @lift(water, center, radius) + suction(center, radius)
}

fn Drifter.lift(self, water: Vector, center: Vector, radius: F64) -> Vector {
  nearness = 1.0 - glass.gap(center, radius) / cushion_depth
  if nearness <= 0.0 { return Vector {} }
  outward = center.direction()
  outward * -(@cushion * outward.cross(water).abs() * nearness * nearness)
}

fn suction(center: Vector, radius: F64) -> Vector {
  nearness = 1.0 - (center.distance_to(glass.drain) - radius) / suction_range
  if nearness <= 0.0 { return Vector {} }
  (glass.drain - center).direction() * (suction_speed * nearness)
}
