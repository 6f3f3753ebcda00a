// Draws the small things in the water: pale silt, and amber food.
import browser
import ../rules/food { Speck, speck_radius }
import ../rules/silt { Mote }
import ./shapes { Pen, dots, segment, stroke }

// A mote's streak shows how far it has come in this many seconds.
const streak_seconds = 0.45

// Motes are drawn in a few batches by how faded they are, which is much faster than one by one.
const shades = 5

pub fn draw_silt(pen: Pen, motes: [Mote]) {
  for shade in 1..=shades {
    pen.begin_path()
    for mote in motes {
      if (mote.visibility() * F64(shades)).round() != F64(shade) { continue }
      segment(pen, mote.position - mote.velocity * streak_seconds, mote.position)
    }

    stroke(pen, "rgb(125 180 240 / {0.065 * F64(shade)})", 0.003)
  }
}

pub fn draw_food(pen: Pen, specks: [Speck]) {
  positions = specks.map(speck => speck.position)
  dots(pen, positions, 0.015, "rgb(255 150 60 / 0.16)")
  dots(pen, positions, speck_radius, "rgb(255 196 120)")
}
