fn with_tears(count: Int) -> Paddles {
  var torn = Paddles()
  for i in 0..count { torn.tear(i % 8, i / 8, 2) }
  torn
}

test "a night's growth depends on the day's meals" {
  expect Condition { length: 50, meals: 10 }.after_night().length == 53
  expect Condition { length: 50, meals: 9 }.after_night().length == 50
  expect Condition { length: 50, meals: 0 }.after_night().length == 49
  expect Condition { length: 20, meals: 4 }.after_night().length == 26
  expect Condition { length: 71, meals: 10 }.after_night().length == 72
}

test "a seventh torn paddle stops a fed jelly from growing" {
  expect Condition { length: 50, meals: 10, paddles: with_tears(6) }.outlook() == :thriving
  expect Condition { length: 50, meals: 10, paddles: with_tears(7) }.outlook() == :too_torn
}

// Whether the jelly spawns on each night, if it has had these meals by then.
fn spawnings(length: Length, meals: [u8]) -> List<Bool> {
  var condition = Condition { length }, spawned = List<Bool>()
  for count in meals {
    condition.meals = Int(count)
    spawned.push(condition.will_spawn())
    condition = condition.after_night()
  }

  spawned
}

test "an adult spawns on every second good night in a row" {
  expect spawnings(50, [10, 10, 10, 10]) == [false, true, false, true]
  expect spawnings(50, [10, 9, 10, 10]) == [false, false, false, true]
}

test "a hatchling's good nights don't count toward spawning" {
  expect spawnings(24, [4, 4, 10, 10]) == [false, false, false, true]
}
