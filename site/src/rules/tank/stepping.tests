import random
import ../glass
import ../samples { gooseberry, wheel }

fn add_gooseberry(edit tank: Tank) { tank.add(gooseberry(24), Vector { y: -0.3 }, 4.0) }

// The proof only says that a body is inside. This says that no body is ever thrown about.
test "whatever the inlets do, everything moves smoothly and stays in the water" (
  inlets: Inlets,
  has_gooseberry: Bool,
) {
  var tank = with_three_lobed(inlets), rng = random.new(2)
  if has_gooseberry { add_gooseberry(edit tank) }
  tank.feed(0, edit rng)
  for _ in 0..100 {
    before = tank.jellies.map(jelly => jelly.center)
    tank.advance(edit rng)
    for i, jelly in tank.jellies {
      expect jelly.center.distance_to(before[i]) < 0.1 and jelly.heading.is_finite()
      expect jelly.center.length() + F64(jelly.condition.length) / 400.0 <= 1.0
    }

    expect tank.food.floating.all(speck => glass.holds(speck.position, food.speck_radius))
  }
}

// The narrowest gap between one jelly and any other, or the middle of any speck.
fn clearance_mm(tank: Tank, jelly: Jelly) -> F64 {
  to_jellies = tank.jellies
    .filter(other => other.id != jelly.id)
    .map(other => other.center.distance_to(jelly.center) - other.radius())
  to_specks = tank.food.floating.map(speck => speck.position.distance_to(jelly.center))
  200.0 * (((to_jellies + to_specks).min() else 2.0) - jelly.radius())
}

test "in a busy tank, a jelly that nothing touches moves as it would alone" {
  var tank = with_three_lobed(wheel(4)), rng = random.new(3), near_misses = 0, steered = 0
  if each(false, true) { add_gooseberry(edit tank) }
  for step in 0..1200 {
    if step % 300 == 0 { tank.feed(1, edit rng) }
    before = copy tank
    tank.advance(edit rng)
    for i, jelly in before.jellies {
      (alone, here) = (jelly.advanced(Current(wheel(4)), [], step_seconds), tank.jellies[i])
      is_as_alone =
        (here.center, here.heading, here.stroke) == (alone.center, alone.heading, alone.stroke)
      gap = clearance_mm(before, jelly)
      expect is_as_alone or gap <= 0.8
      if 0.8 < gap < 3.0 { near_misses += 1 }
      if not is_as_alone { steered += 1 }
    }
  }

  // The run has to have met both cases, or it shows nothing.
  expect near_misses > 20 and steered > 20
}

test "a speck only ever goes into a jelly that it's touching, or down the drain" {
  inlets = wheel(5, last_aim: -20)
  var tank = with_three_lobed(inlets), rng = random.new(1)
  if each(false, true) { add_gooseberry(edit tank) }
  for step in 0..1800 {
    if step % 600 == 0 { tank.feed(2, edit rng) }

    // The same random numbers say where the specks will be when the jellies get to them.
    var offered = copy tank.food, same_rng = copy rng
    offered.drift(Current(inlets), step_seconds, edit same_rng)
    meals = tank.jellies.map(jelly => jelly.condition.meals)
    tank.advance(edit rng)
    gone = offered.floating.filter(speck => not tank.food.floating.has(speck))
    expect tank.food.filtered == offered.filtered and gone.size == tank.food.eaten - offered.eaten
    for i, jelly in tank.jellies {
      if jelly.condition.meals == meals[i] { continue }
      expect jelly.condition.meals == meals[i] + 1
      expect gone.any(speck => speck.position.distance_to(jelly.center) <= jelly.radius())
    }
  }

  expect tank.jellies.all(jelly => jelly.condition.meals > 2) and tank.food.filtered > 0
}

test "every jelly in a full tank gets its chance at the food, a speck at a time" {
  var tank = Tank(wheel(0)), rng = random.new(1)
  while tank.has_room() {
    tank.add(Condition { length: 35 }, tank.inlets[0].mouth() * 0.85, 0.0)
  }

  tank.feed(0, edit rng)
  tank.advance(edit rng)
  expect tank.jellies.map(jelly => Int(jelly.condition.meals)) == List.filled(12, 1)
}
