// Where a jelly's paddles are and how they catch the light. Positions are in the jelly's own frame:
// its tail is at (0, 1), its mouth is at (0, -1), and its right side has a positive x.
import math { tau }
import ./condition { Kind }
import ./jelly { Jelly }
import ./paddles { Row, Seat, row_count, row_size }
import ./vector { Vector }

// The hue is in degrees, and the brightness runs from 0 to 1.
pub data Glint { hue: F64, brightness: F64 }
pub type Look = torn | resting | shimmering(Glint)

// One paddle, which runs along its row. Its depth is 1 on the near side and -1 on the far side.
pub data Mark { row: Row, seat: Seat, from: Vector, to: Vector, depth: F64, look: Look }

// A body is an egg, which is this wide for its length and swells by this much toward the mouth.
// Its rows run between two latitudes, in radians from the tail.
data Build { width: F64, swell: F64, rows_from: F64, rows_to: F64 }

table build_of(kind: Kind) -> Build {
  :hatchling  => Build { width: 0.82, swell: 0.04, rows_from: 0.35, rows_to: 2.6 }
  :adult      => Build { width: 0.56, swell: 0.24, rows_from: 0.3, rows_to: 2.4 }
  :gooseberry => Build { width: 1.0, swell: 0.0, rows_from: 0.35, rows_to: 2.6 }
}

// A point on the skin. A longitude of a quarter turn is the right edge.
pub fn skin(kind: Kind, latitude: F64, longitude: F64) -> Vector {
  build = build_of(kind)
  y = latitude.cos()
  Vector { x: build.width * latitude.sin() * (1.0 - build.swell * y) * longitude.sin(), y }
}

// Every paddle, as it looks when the clock reads `time` seconds.
pub fn marks(jelly: Jelly, time: F64) -> List<Mark> {
  // Each paddle has one mark, which looks torn exactly when the paddle is.
  claim result.size == paddles.paddle_count
  claim every i, mark in result { mark.row == i / row_size and mark.seat == i % row_size }
  claim every mark in result {
    (mark.look is :torn) == (jelly.condition.paddles.tear_at(mark.row, mark.seat) > 0)
  }

  // A row shimmers only where it's intact and beating, and always does there.
  claim every mark in result {
    (mark.look is :shimmering(_))
      == (jelly.condition.paddles.tear_at(mark.row, mark.seat) == 0
        and paddles.is_beating(jelly.stroke, mark.row))
  }

  List.filled_by(paddles.paddle_count, i => mark_at(jelly, i / row_size, i % row_size, time))
}

fn mark_at(jelly: Jelly, row: Row, seat: Seat, time: F64) -> Mark {
  kind = jelly.condition.kind()
  build = build_of(kind)
  span = (build.rows_to - build.rows_from) / F64(row_size)
  latitude = build.rows_from + span * F64(seat)

  // The body rocks a little, so that its near rows slide across its far ones.
  roll = 0.2 + 0.12 * (time * 0.3 + F64(jelly.id)).sin()
  longitude = (F64(row) + 0.5) * tau / F64(row_count) + roll
  Mark {
    row,
    seat,
    from: skin(kind, latitude, longitude) * 0.94,
    to: skin(kind, latitude + span, longitude) * 0.94,
    depth: longitude.cos(),
    look: look_of(jelly, row, seat, time),
  }
}

fn look_of(jelly: Jelly, row: Row, seat: Seat, time: F64) -> Look {
  if jelly.condition.paddles.shimmers(jelly.stroke, row, seat) {
    return :shimmering(glint(F64(row) * 0.9 + F64(jelly.id) * 2.3, F64(seat), time))
  }

  if jelly.condition.paddles.tear_at(row, seat) > 0 { :torn } else { :resting }
}

// Each paddle beats just after the one behind it, so waves of color run from the tail to the mouth.
fn glint(offset: F64, seat: F64, time: F64) -> Glint {
  crest = 0.5 + 0.5 * (time * 4.2 - seat * 0.95 + offset).sin()
  Glint {
    hue: (time * 95.0 - seat * 41.0 + offset * 31.0).floor_mod(360.0),
    brightness: 0.3 + 0.7 * crest * crest,
  }
}
