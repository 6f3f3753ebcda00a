const left_inlet = Inlet { place: 270, aim: 0, flow: 5 }

test "a handle that's dropped where it was changes nothing" (handle: Handle, inlet: Inlet) {
  expect handle.dragged_to(handle.position(inlet), inlet) == inlet
}

test "the tip sets the aim by its direction, and the flow by its distance" {
  expect Handle.tip.dragged_to(Vector { x: -0.7, y: -0.3 }, left_inlet)
    == Inlet { place: 270, aim: 45, flow: 6 }
  expect Handle.tip.dragged_to(Vector { x: -3.0, y: 0.1 }, left_inlet)
    == Inlet { place: 270, aim: -80, flow: 10 }
  expect Handle.tip.dragged_to(Vector { x: -0.99 }, left_inlet).flow == 0
}

test "the knob stops on each side of the drain" {
  expect Handle.knob.dragged_to(Vector { x: 0.01, y: -1.0 }, left_inlet).place == 25
  expect Handle.knob.dragged_to(Vector { x: -0.01, y: -1.0 }, left_inlet).place == 335
  expect Handle.knob.dragged_to(Vector { x: 0.2, y: 0.2 }, left_inlet).place == 135
}
