test "a body that's carried too far stops against the glass, on the same bearing" {
  stopped = confine(Vector { x: 3.0, y: 4.0 }, 0.2)
  expect stopped.distance_to(Vector { x: 0.48, y: 0.64 }) < 0.00001
  expect is_touching(stopped, 0.2)
  expect not is_touching(stopped * 0.99, 0.2)
}

test "a position that isn't a number is put back in the water" {
  expect confine(Vector { x: F64.nan(), y: 0.0 }, 0.1) == Vector {}
  expect confine(Vector { x: 0.0, y: F64.infinity() }, 0.1) == Vector {}
}

test "only what touches the top of the glass is on the drain" {
  expect is_on_drain(Vector.toward(0.2), 0.0) and is_on_drain(Vector.toward(-0.2) * 0.9, 0.1)
  expect not is_on_drain(Vector.toward(0.3), 0.0)
  for side in [-1.0, 1.0] {
    expect is_on_drain(Vector.toward(side * 0.239), 0.0)
      and not is_on_drain(Vector.toward(side * 0.241), 0.0)
  }

  expect not is_on_drain(Vector.toward(0.0) * 0.9, 0.0)
  expect not is_on_drain(Vector { x: 0.0, y: 1.0 }, 0.0)
}
