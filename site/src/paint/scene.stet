// Draws the whole picture, from the back to the front.
import browser
import ../rules/silt { Mote }
import ../rules/tank { Tank }
import ./animal
import ./shapes { Pen }
import ./specks
import ./vessel

// The picture reaches this many tank radii from its middle.
pub const extent = 1.16

pub fn draw(pen: Pen, tank: Tank, motes: [Mote], time: F64) {
  vessel.draw_water(pen)
  specks.draw_silt(pen, motes)
  specks.draw_food(pen, tank.food.floating)
  for jelly in tank.jellies { animal.draw_in_tank(pen, jelly, time) }
  vessel.draw_frame(pen)
}
