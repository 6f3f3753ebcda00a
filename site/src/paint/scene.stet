// Draws the whole picture, from the back to the front.
import browser
import ../rules/forecast { Forecast }
import ../rules/silt { Mote }
import ../rules/tank { Tank }
import ../rules/vector { Vector }
import ./animal { Light }
import ./jets
import ./markers
import ./paths
import ./shapes { Pen }
import ./specks
import ./vessel

// The picture reaches this many tank radii from its middle.
pub const extent = 1.16

pub data Scene {
  tank: read Tank,
  motes: [Mote],
  light: Light,
  chosen_inlet: Int,
  watched_id: Size?,
  forecast: read Forecast?,
}

pub fn Scene.draw(self, pen: Pen) {
  vessel.draw_water(pen)
  pen.save()
  shapes.circle(pen, Vector {}, 1.0)
  pen.clip()
  vessel.draw_shafts(pen, @light.time)
  specks.draw_silt(pen, @motes)
  for inlet in @tank.inlets { jets.draw_plume(pen, inlet, @light.time) }
  if @forecast is some(forecast) { paths.draw(pen, forecast) }
  specks.draw_food(pen, @tank.food.floating)
  pen.restore()
  shapes.disc(pen, Vector {}, 1.0, "rgb(0 2 8 / {0.9 * @light.darkness})")
  for jelly in @tank.jellies { animal.draw_in_tank(pen, jelly, @light) }
  vessel.draw_frame(pen)
  for jelly in @tank.jellies {
    markers.draw_knock(pen, jelly)
    if jelly.id == @watched_id { markers.draw_watched(pen, jelly) }
  }

  for index, inlet in @tank.inlets { jets.draw_nozzle(pen, inlet, index == @chosen_inlet) }
}
