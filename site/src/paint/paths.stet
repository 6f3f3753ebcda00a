// Draws a forecast on the tank: where each kind of animal will drift, and where the food will go.
import browser
import ../rules/condition { Kind }
import ../rules/forecast { Forecast, Patch, patch_width }
import ../rules/vector { Vector }
import ./shapes { Pen, dots, segment, stroke, trace_through }

table color_of(kind: Kind) -> Str {
  :adult      => "rgb(196 165 255 / 0.42)"
  :hatchling  => "rgb(110 231 216 / 0.42)"
  :gooseberry => "rgb(255 120 180 / 0.42)"
}

pub fn draw(pen: Pen, forecast: Forecast) {
  hatch(pen, forecast.food_trail)
  for track in forecast.tracks {
    trace_through(pen, track.points)
    stroke(pen, color_of(track.kind), 0.004)
  }

  dots(pen, forecast.knock_spots, 0.025, "rgb(255 110 110 / 0.8)")
}

// Real food is amber dots, so its trail is neither. Each patch's diagonal joins up with the next's.
fn hatch(pen: Pen, trail: Set<Patch>) {
  corner = Vector { x: patch_width, y: -patch_width } / 2.0
  pen.begin_path()
  for patch in trail {
    segment(pen, patch.center() - corner, patch.center() + corner)
  }

  stroke(pen, "rgb(190 214 120 / 0.36)", 0.004)
}
