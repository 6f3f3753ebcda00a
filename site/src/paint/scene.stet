// Draws the whole picture, from the back to the front.
import browser
import ../rules/tank { Tank }
import ./animal
import ./shapes { Pen }
import ./vessel

// The picture reaches this many tank radii from its middle.
pub const extent = 1.16

pub fn draw(pen: Pen, tank: Tank, time: F64) {
  vessel.draw_water(pen)
  for jelly in tank.jellies { animal.draw_in_tank(pen, jelly, time) }
  vessel.draw_frame(pen)
}
