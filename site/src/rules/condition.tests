fn with_tears(count: Int) -> Paddles {
  var torn = Paddles()
  for i in 0..count { torn.tear(i % 8, i / 8, 2) }
  torn
}

test "a night's growth depends on the day's meals" {
  expect Condition { length: 50, meals: 10 }.after_night(:lights_out).length == 53
  expect Condition { length: 50, meals: 9 }.after_night(:lights_out).length == 50
  expect Condition { length: 50, meals: 0 }.after_night(:lights_out).length == 49
  expect Condition { length: 20, meals: 4 }.after_night(:lights_out).length == 26
  expect Condition { length: 71, meals: 10 }.after_night(:lights_out).length == 72
}

test "in a night away, a thriving jelly grows, and any other only mends" {
  torn = Condition { length: 50, paddles: with_tears(1), good_nights: 1 }
  expect Condition { ..torn, meals: 10 }.after_night(:away).length == 53
  morning = Condition { ..torn, meals: each(0, 9) }.after_night(:away)
  expect (morning.length, morning.good_nights, morning.meals) == (50, 1, 0)
  expect morning.paddles.nights_to_mend() == 1
}

test "a seventh torn paddle stops a fed jelly from growing" {
  expect Condition { length: 50, meals: 10, paddles: with_tears(6) }.outlook() == :thriving
  expect Condition { length: 50, meals: 10, paddles: with_tears(7) }.outlook() == :too_torn
}

// Whether the jelly spawns on each night, if it has had these meals by then.
fn spawnings(length: Length, meals: [u8], species: Species = :lobed) -> List<Bool> {
  var condition = Condition { species, length }, spawned = List<Bool>()
  for count in meals {
    condition.meals = Int(count)
    spawned.push(condition.will_spawn())
    condition = condition.after_night(:lights_out)
  }

  spawned
}

test "an adult spawns on every second good night in a row" {
  expect spawnings(50, [10, 10, 10, 10]) == [false, true, false, true]
  expect spawnings(50, [10, 9, 10, 10]) == [false, false, false, true]
}

test "a hatchling's good nights don't count toward spawning" {
  expect spawnings(24, [4, 4, 10, 10]) == [false, false, false, true]
}

test "a gooseberry that hatches at 12 mm is an adult after three good nights, and stops at 30" {
  var berry = Condition { species: :gooseberry, length: 12 }, lives = List<(Int, Bool)>()
  for _ in 0..7 {
    berry = Condition { ..berry, meals: 6 }.after_night(:lights_out)
    lives.push((berry.length, berry.is_adult()))
  }

  expect lives
    == [(15, false), (18, false), (21, true), (24, true), (27, true), (30, true), (30, true)]
  expect spawnings(18, [6, 6, 6, 6, 5, 6, 6], species: :gooseberry)
    == [false, false, true, false, false, false, true]
}

test "a 30 mm gooseberry's circle is 60 mm across, and a 12 mm one's is 42" {
  expect Condition { species: :gooseberry, length: 30 }.radius() * 400.0 == 60.0
  expect Condition { species: :gooseberry, length: 12 }.radius() * 400.0 == 42.0
}
