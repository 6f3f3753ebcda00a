import ./inlet { Inlets }
import ./samples { wheel }
import ./tank { step_seconds }

fn after_a_minute(
  drifter: Drifter,
  inlets: Inlets,
  start: Vector,
  step: F64 = step_seconds,
) -> Vector {
  current = Current(inlets)
  var center = start
  for _ in 0..(60.0 / step).round().to_int_clamped() {
    center = glass.confine(center + drifter.velocity(current, center, 0.1, step) * step, 0.1)
  }

  center
}

test "in still water, an adult sinks and a hatchling rises" {
  expect after_a_minute(:adult, wheel(0), Vector {}).distance_to(Vector { y: 0.48 }) < 0.001
  expect after_a_minute(:hatchling, wheel(0), Vector {}).distance_to(Vector { y: -0.36 }) < 0.001
}

test "a wheel of water sorts them: adults outside, hatchlings in the middle" {
  start = Vector { x: 0.4 }
  expect after_a_minute(:adult, wheel(4), start).length() > 0.65
  expect after_a_minute(:hatchling, wheel(4), start).length() < 0.2
}

test "a gentle wheel holds an adult off the glass, and a fierce one flings it there" {
  start = Vector { x: 0.8 }
  expect not glass.is_touching(after_a_minute(:adult, wheel(4), start), 0.1)
  expect glass.gap(after_a_minute(:adult, wheel(10), start), 0.1) < 0.01
}

test "in slack water, the drain draws in what's near it" {
  expect glass.is_on_drain(after_a_minute(:prey, wheel(0), Vector { x: 0.1, y: -0.75 }), 0.1)
}

test "the tank's steps, or ones twice as long, end up nearly where very short ones do" {
  start = Vector { x: 0.5 }
  coarse = after_a_minute(:prey, wheel(4), start, step: each(1.0, 2.0) * step_seconds)
  expect coarse.distance_to(after_a_minute(:prey, wheel(4), start, step: 0.01)) < 0.03
}

test "a gooseberry floats up to the drain, unless the water sweeps it past" {
  expect glass.is_on_drain(after_a_minute(:gooseberry, wheel(0), Vector { x: 0.1 }), 0.1)
  expect glass.gap(after_a_minute(:gooseberry, wheel(5), Vector { x: 0.1 }), 0.1) > 0.02
}
