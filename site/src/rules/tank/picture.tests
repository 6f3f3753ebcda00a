import math
import random
import ../aquarium { first_inlets }

test "between two steps, everything is drawn on its way from the one to the other" {
  var tank = Tank(first_inlets), rng = random.new(1)

  // It faces just short of straight up, and the water turns it past that.
  tank.add(Condition { length: 60 }, Vector { x: -0.5 }, 6.28)
  tank.feed(1, edit rng)
  var next = copy tank
  next.advance(edit rng)
  (from, to) = (tank.jellies[0], next.jellies[0])
  expect to.heading < 0.1 and next.food.floating.size == 30
  share = each(0.0, 0.25, 1.0)
  drawn = tank.partway(share)
  jelly = drawn.jellies[0]
  expect jelly.center.distance_to(from.center * (1.0 - share) + to.center * share) < 1e-9
  expect (jelly.heading - (6.28 * (1.0 - share) + (to.heading + math.tau) * share)).abs() < 1e-9
  for i, speck in drawn.food.floating {
    wanted = tank.food.floating[i].position * (1.0 - share) + next.food.floating[i].position * share
    expect speck.position.distance_to(wanted) < 1e-9
  }
}
