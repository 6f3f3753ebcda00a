import random
import ./inlet { Inlets }

test "the silt starts inside the glass, and spread evenly through it" (seed: u16) {
  var rng = random.new(Int(seed))
  motes = scatter(edit rng)
  expect motes.all(mote => glass.holds(mote.position, 0.0))

  // The middle half of the radius is a quarter of the water.
  expect 0.15 < F64(motes.count(mote => mote.position.length() < 0.5)) / F64(motes.size) < 0.35
}

test "a mote goes where the water does" (inlets: Inlets) {
  (current, start) = (Current(inlets), Vector { x: 0.3, y: -0.4 })
  var mote = Mote { position: start, age: 0.0 }, rng = random.new(1), water = start
  for _ in 0..50 { mote.advance(current, 0.02, edit rng) }
  for _ in 0..1000 { water += current.at(water) * 0.001 }
  expect mote.position.distance_to(water) < 0.001
}

test "a mote can't be seen as it starts again somewhere else" {
  var mote = Mote { position: Vector {}, age: 8.99 }, rng = random.new(1)
  expect mote.visibility() < 0.01
  mote.advance(Current([]), 0.02, edit rng)
  expect mote.position != Vector {} and mote.visibility() < 0.01
}
