import random
import ./samples { wheel }

fn with_three_lobed(inlets: Inlets) -> Tank {
  var tank = Tank(inlets)
  tank.add(Condition { length: 72 }, Vector { x: 0.6 }, 1.0)
  tank.add(Condition { length: 45 }, Vector { x: -0.6 }, 2.0)
  tank.add(Condition { length: 18 }, Vector { y: 0.2 }, 3.0)
  tank
}

// Four minutes, with a pinch from the last inlet in each.
fn kept_with(inlets: Inlets) -> Tank {
  var tank = with_three_lobed(inlets), rng = random.new(1)
  for step in 0..2400 {
    if step % 600 == 200 { tank.feed(2, edit rng) }
    tank.advance(edit rng)
  }

  tank
}

test "too little flow tears the adults, and so does too much" {
  expect kept_with(wheel(0)).jellies[..2].any(jelly => jelly.knocks > 10)
  expect kept_with(wheel(9)).jellies[..2].all(jelly => jelly.knocks > 10)
}

test "a plain wheel suits the adults, and strands a hatchling in the middle" {
  tank = kept_with(wheel(4))
  expect tank.jellies.all(jelly => jelly.knocks == 0)
  expect tank.jellies[..2].all(jelly => jelly.condition.meals > 0)
  expect tank.jellies[2].condition.meals == 0 and tank.jellies[2].center.length() < 0.4
}

test "an inlet that cuts across the wheel feeds everyone" {
  tank = kept_with(wheel(5, last_aim: -20))
  expect tank.jellies.map(jelly => (jelly.knocks, jelly.condition.meals))
    == [(0, 10), (0, 10), (0, 4)]
}
