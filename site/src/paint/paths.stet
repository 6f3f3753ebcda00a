// Draws a forecast on the tank: where each kind of animal will drift, and where the food will go.
import browser
import ../rules/condition { Stage }
import ../rules/forecast { Forecast }
import ./shapes { Pen, dots, stroke, trace_through }

table color_of(stage: Stage) -> Str {
  :adult     => "rgb(196 165 255 / 0.42)"
  :hatchling => "rgb(110 231 216 / 0.42)"
}

pub fn draw(pen: Pen, forecast: Forecast) {
  dots(pen, forecast.food_trail, 0.0032, "rgb(255 180 100 / 0.42)")
  for track in forecast.tracks {
    trace_through(pen, track.points)
    stroke(pen, color_of(track.stage), 0.004)
  }

  dots(pen, forecast.knock_spots, 0.025, "rgb(255 110 110 / 0.8)")
}
