import random
import ./samples { Degrees }

const left_inlet = Inlet { place: 270, aim: 0, flow: 5 }

fn afloat(positions: [Vector]) -> Food {
  floating = positions.map(position => Speck { position: glass.confine(position, speck_radius) })
  Food { floating, released: floating.size }
}

test "a day has eight pinches of thirty specks, and no more" {
  var food = Food(), rng = random.new(1)
  food.release(left_inlet, edit rng)
  expect food.floating.size == 30 and food.pinches_left() == 7
  for _ in 0..10 { food.release(left_inlet, edit rng) }
  expect food.floating.size == 240 and food.pinches_left() == 0
}

fn mean_x_after_puff(inlet: Inlet) -> F64 {
  var food = Food(), rng = random.new(1)
  food.release(inlet, edit rng)
  for _ in 0..50 { food.drift(Current([]), 0.1, edit rng) }
  food.floating.sum(speck => speck.position.x) / 30.0
}

test "a pinch leaves by its inlet, and a stronger flow throws it further" {
  expect -0.475 < mean_x_after_puff(left_inlet) < -0.325
  expect -0.05 < mean_x_after_puff(Inlet { ..left_inlet, flow: 10 }) < 0.15
}

test "the drain filters out the speck beside it, and not one on the far glass" {
  var food = afloat([Vector { y: -0.97 }, Vector { y: 1.0 }]), rng = random.new(1)
  for _ in 0..50 { food.drift(Current([]), 0.1, edit rng) }
  expect food.filtered == 1 and food.floating.map(speck => speck.position.y > 0.9) == [true]
}

test "a mouth gets the speck that it reaches, and only once" {
  var food = afloat([Vector { x: -0.5 }, Vector { x: 0.5 }, Vector { y: 0.5 }])
  expect food.give_to(Vector { x: 0.45 }, 0.06)
  expect not food.give_to(Vector { x: 0.45 }, 0.06)
  expect food.eaten == 1 and food.floating.all(speck => speck.position.x <= 0.0)
}

// The proof only says that a speck is inside, which would allow one to come back in elsewhere.
test "a speck that's flung at the glass stops against it" (bearing: Degrees) {
  outward = Vector.toward(F64(bearing).to_radians())
  var rng = random.new(1)
  flung = Speck { position: glass.confine(outward * 0.98, speck_radius), velocity: outward }
  expect flung.drifted(Current([]), 0.2, edit rng).position.distance_to(outward * 0.993) < 0.01
}

test "a speck is carried as prey is, and not as a jelly" {
  (current, start) = (Current([left_inlet]), Vector { x: 0.3, y: 0.4 })
  var food = afloat([start]), rng = random.new(1)
  food.drift(current, 0.2, edit rng)
  carried = Drifter.prey.velocity(current, start, speck_radius, 0.2)
  expect food.floating[0].position.distance_to(start + carried * 0.2) < 1e-12
}

test "a cloud that's centered on the glass keeps all thirty specks, inside and nearby" (
  bearing: Degrees,
) {
  center = Vector.toward(F64(bearing).to_radians())
  var food = Food(), rng = random.new(bearing)
  food.release_by_hand(center, edit rng)
  expect food.floating.size == 30 and food.filtered == 0
  for speck in food.floating {
    expect speck.position.length() <= 1.0 - speck_radius
      and speck.position.distance_to(center) < 0.101
  }
}
