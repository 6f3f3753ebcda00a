import ./samples { Degrees }

// It faces up the tank, so its right is the tank's right.
const body = Body { center: Vector {}, radius: 0.1, facing: Vector { y: -1.0 } }

fn thing(kind: ThingKind, x: F64, y: F64, radius: F64 = 0.0) -> Thing {
  Thing { kind, center: Vector { x, y }, radius }
}

test "it turns toward food that touches it, and ignores food a little further off" {
  expect body.steer([thing(:speck, 0.1, 0.0)]) == :right
  expect body.steer([thing(:speck, -0.1, 0.0)]) == :left
  expect body.steer([thing(:speck, 0.105, 0.0)]) == :ahead
}

test "it turns away from a neighbor in front, and swims on from one behind" {
  expect body.steer([thing(:jelly, 0.05, -0.14, radius: 0.05)]) == :left
  expect body.steer([thing(:jelly, 0.05, -0.15, radius: 0.05)]) == :ahead
  expect body.steer([thing(:jelly, 0.05, 0.14, radius: 0.05)]) == :ahead
}

test "it turns from the glass even if there's food that way" {
  expect body.steer([thing(:speck, -0.05, 0.0), thing(:wall, -0.07, -0.07)]) == :right
}

test "it can't tell that it's heading for the glass until it gets there" {
  near = Body { ..body, center: Vector { x: 0.1, y: -0.88 } }
  expect near.steer([near.nearest_wall()]) == :ahead
  against = Body { ..body, center: near.center.direction() * 0.9 }
  expect against.steer([against.nearest_wall()]) == :left
}

type Millimeters = Int where 6 <= it <= 36

// The proofs take the wall's place on trust, since they can't follow a sine.
test "the glass is felt at 0.7 mm and not at 0.9 mm" (bearing: Degrees, size: Millimeters) {
  (outward, radius) = (Vector.toward(F64(bearing).to_radians()), F64(size) / 200.0)
  for gap_mm in [0.0, 0.7, 0.9, 6.0, 100.0] {
    placed = Body { ..body, center: outward * (1.0 - radius - gap_mm / 200.0), radius }
    expect placed.nearest_wall().center.distance_to(outward) < 1e-9
    expect placed.touches(placed.nearest_wall()) == (gap_mm < 0.8)
  }
}

test "in the very middle, the glass is as far off as ever" {
  expect body.nearest_wall().center.length() == 1.0 and not body.touches(body.nearest_wall())
}
