import ../samples { wheel }

test "a jelly that's rehomed takes its meals with it, and the food still adds up" {
  var tank = kept_with(wheel(4))
  expect not tank.rehome(0)
  while tank.has_room() { tank.add(Condition { length: 12 }, Vector {}, 0.0) }
  (eaten, meals) = (tank.food.eaten, tank.jellies[0].condition.meals)
  expect not tank.rehome(99) and tank.rehome(0)
  expect meals > 0 and tank.food.eaten == eaten and tank.meals_departed == meals
  tank.add(Condition { length: 12 }, Vector {}, 0.0)
  expect tank.jellies.map(jelly => Int(jelly.id)) == List.filled_by(12, i => i + 1)
}
