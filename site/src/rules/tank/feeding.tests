import random
import ../samples { wheel }

test "a neighbor may take food that was given by hand" {
  var tank = Tank(wheel(0)), rng = random.new(1)
  tank.add(Condition { length: 18 }, Vector {}, 0.0)
  tank.add(Condition { length: 18 }, Vector { y: -0.2 }, 0.0)
  expect tank.feed_by_hand(0, edit rng)
  for _ in 0..10 { tank.advance(edit rng) }
  expect tank.jellies.map(jelly => Int(jelly.condition.meals)) == [4, 4]
    and tank.food.floating.size == 22
}
