import math
import random
import ./aquarium { first_inlets }
import ./glass
import ./samples { gooseberry, wheel }

fn with_three_lobed(inlets: Inlets) -> Tank {
  var tank = Tank(inlets)
  tank.add(Condition { length: 72 }, Vector { x: 0.6 }, 1.0)
  tank.add(Condition { length: 45 }, Vector { x: -0.6 }, 2.0)
  tank.add(Condition { length: 18 }, Vector { y: 0.2 }, 3.0)
  tank
}

fn add_gooseberry(edit tank: Tank) { tank.add(gooseberry(24), Vector { y: -0.3 }, 4.0) }

// Four minutes, with a pinch from the last inlet in each.
fn kept_with(inlets: Inlets) -> Tank {
  var tank = with_three_lobed(inlets), rng = random.new(1)
  for step in 0..2400 {
    if step % 600 == 200 { tank.feed(2, edit rng) }
    tank.advance(edit rng)
  }

  tank
}

test "too little flow tears the adults, and so does too much" {
  expect kept_with(wheel(0)).jellies[..2].any(jelly => jelly.knocks > 10)
  expect kept_with(wheel(9)).jellies[..2].all(jelly => jelly.knocks > 10)
}

test "a plain wheel suits the adults, and strands a hatchling in the middle" {
  tank = kept_with(wheel(4))
  expect tank.jellies.all(jelly => jelly.knocks == 0)
  expect tank.jellies[..2].all(jelly => jelly.condition.meals > 0)
  expect tank.jellies[2].condition.meals == 0 and tank.jellies[2].center.length() < 0.4
}

test "an inlet that cuts across the wheel feeds everyone" {
  tank = kept_with(wheel(5, last_aim: -20))
  expect tank.jellies.map(jelly => (jelly.knocks, jelly.condition.meals))
    == [(0, 10), (0, 10), (0, 4)]
}

// The proof only says that a body is inside. This says that no body is ever thrown about.
test "whatever the inlets do, everything moves smoothly and stays in the water" (
  inlets: Inlets,
  has_gooseberry: Bool,
) {
  var tank = with_three_lobed(inlets), rng = random.new(2)
  if has_gooseberry { add_gooseberry(edit tank) }
  tank.feed(0, edit rng)
  for _ in 0..100 {
    before = tank.jellies.map(jelly => jelly.center)
    tank.advance(edit rng)
    for i, jelly in tank.jellies {
      expect jelly.center.distance_to(before[i]) < 0.1 and jelly.heading.is_finite()
      expect jelly.center.length() + F64(jelly.condition.length) / 400.0 <= 1.0
    }

    expect tank.food.floating.all(speck => glass.holds(speck.position, food.speck_radius))
  }
}

// The narrowest gap between one jelly and any other, or the middle of any speck.
fn clearance_mm(tank: Tank, jelly: Jelly) -> F64 {
  to_jellies = tank.jellies
    .filter(other => other.id != jelly.id)
    .map(other => other.center.distance_to(jelly.center) - other.radius())
  to_specks = tank.food.floating.map(speck => speck.position.distance_to(jelly.center))
  200.0 * (((to_jellies + to_specks).min() else 2.0) - jelly.radius())
}

test "in a busy tank, a jelly that nothing touches moves as it would alone" {
  var tank = with_three_lobed(wheel(4)), rng = random.new(3), near_misses = 0, steered = 0
  if each(false, true) { add_gooseberry(edit tank) }
  for step in 0..1200 {
    if step % 300 == 0 { tank.feed(1, edit rng) }
    before = copy tank
    tank.advance(edit rng)
    for i, jelly in before.jellies {
      (alone, here) = (jelly.advanced(Current(wheel(4)), [], step_seconds), tank.jellies[i])
      is_as_alone =
        (here.center, here.heading, here.stroke) == (alone.center, alone.heading, alone.stroke)
      gap = clearance_mm(before, jelly)
      expect is_as_alone or gap <= 0.8
      if 0.8 < gap < 3.0 { near_misses += 1 }
      if not is_as_alone { steered += 1 }
    }
  }

  // The run has to have met both cases, or it shows nothing.
  expect near_misses > 20 and steered > 20
}

test "a speck only ever goes into a jelly that it's touching, or down the drain" {
  inlets = wheel(5, last_aim: -20)
  var tank = with_three_lobed(inlets), rng = random.new(1)
  if each(false, true) { add_gooseberry(edit tank) }
  for step in 0..1800 {
    if step % 600 == 0 { tank.feed(2, edit rng) }

    // The same random numbers say where the specks will be when the jellies get to them.
    var offered = copy tank.food, same_rng = copy rng
    offered.drift(Current(inlets), step_seconds, edit same_rng)
    meals = tank.jellies.map(jelly => jelly.condition.meals)
    tank.advance(edit rng)
    gone = offered.floating.filter(speck => not tank.food.floating.has(speck))
    expect tank.food.filtered == offered.filtered and gone.size == tank.food.eaten - offered.eaten
    for i, jelly in tank.jellies {
      if jelly.condition.meals == meals[i] { continue }
      expect jelly.condition.meals == meals[i] + 1
      expect gone.any(speck => speck.position.distance_to(jelly.center) <= jelly.radius())
    }
  }

  expect tank.jellies.all(jelly => jelly.condition.meals > 2) and tank.food.filtered > 0
}

test "every jelly in a full tank gets its chance at the food, a speck at a time" {
  var tank = Tank(wheel(0)), rng = random.new(1)
  while tank.has_room() {
    tank.add(Condition { length: 35 }, tank.inlets[0].mouth() * 0.85, 0.0)
  }

  tank.feed(0, edit rng)
  tank.advance(edit rng)
  expect tank.jellies.map(jelly => Int(jelly.condition.meals)) == List.filled(12, 1)
}

test "a jelly that's rehomed takes its meals with it, and the food still adds up" {
  var tank = kept_with(wheel(4))
  expect not tank.rehome(0)
  while tank.has_room() { tank.add(Condition { length: 12 }, Vector {}, 0.0) }
  (eaten, meals) = (tank.food.eaten, tank.jellies[0].condition.meals)
  expect not tank.rehome(99) and tank.rehome(0)
  expect meals > 0 and tank.food.eaten == eaten and tank.meals_departed == meals
  tank.add(Condition { length: 12 }, Vector {}, 0.0)
  expect tank.jellies.map(jelly => Int(jelly.id)) == List.filled_by(12, i => i + 1)
}

test "a neighbor may take food that was given by hand" {
  var tank = Tank(wheel(0)), rng = random.new(1)
  tank.add(Condition { length: 18 }, Vector {}, 0.0)
  tank.add(Condition { length: 18 }, Vector { y: -0.2 }, 0.0)
  expect tank.feed_by_hand(0, edit rng)
  for _ in 0..10 { tank.advance(edit rng) }
  expect tank.jellies.map(jelly => Int(jelly.condition.meals)) == [4, 4]
    and tank.food.floating.size == 22
}

test "between two steps, everything is drawn on its way from the one to the other" {
  var tank = Tank(first_inlets), rng = random.new(1)

  // It faces just short of straight up, and the water turns it past that.
  tank.add(Condition { length: 60 }, Vector { x: -0.5 }, 6.28)
  tank.feed(1, edit rng)
  var next = copy tank
  next.advance(edit rng)
  (from, to) = (tank.jellies[0], next.jellies[0])
  expect to.heading < 0.1 and next.food.floating.size == 30
  share = each(0.0, 0.25, 1.0)
  drawn = tank.partway(share)
  jelly = drawn.jellies[0]
  expect jelly.center.distance_to(from.center * (1.0 - share) + to.center * share) < 1e-9
  expect (jelly.heading - (6.28 * (1.0 - share) + (to.heading + math.tau) * share)).abs() < 1e-9
  for i, speck in drawn.food.floating {
    wanted = tank.food.floating[i].position * (1.0 - share) + next.food.floating[i].position * share
    expect speck.position.distance_to(wanted) < 1e-9
  }
}
