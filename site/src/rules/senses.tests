// It faces up the tank, so its right is the tank's right.
const body = Body { center: Vector {}, radius: 0.1, facing: Vector { y: -1.0 } }

fn thing(kind: Kind, x: F64, y: F64, radius: F64 = 0.0) -> Thing {
  Thing { kind, center: Vector { x, y }, radius }
}

test "it turns toward food that touches it, and ignores food a little further off" {
  expect body.steer([thing(:speck, 0.1, 0.0)]) == :right
  expect body.steer([thing(:speck, -0.1, 0.0)]) == :left
  expect body.steer([thing(:speck, 0.105, 0.0)]) == :ahead
}

test "it turns away from a neighbor in front, and swims on from one behind" {
  expect body.steer([thing(:jelly, 0.05, -0.14, radius: 0.05)]) == :left
  expect body.steer([thing(:jelly, 0.05, -0.15, radius: 0.05)]) == :ahead
  expect body.steer([thing(:jelly, 0.05, 0.14, radius: 0.05)]) == :ahead
}

test "it turns from the glass even if there's food that way" {
  expect body.steer([thing(:speck, -0.05, 0.0), thing(:wall, -0.07, -0.07)]) == :right
}

test "it can't tell that it's heading for the glass until it gets there" {
  near = Body { ..body, center: Vector { x: 0.1, y: -0.88 } }
  expect near.steer([near.nearest_wall()]) == :ahead
  against = Body { ..body, center: near.center.direction() * 0.9 }
  expect against.steer([against.nearest_wall()]) == :left
}
