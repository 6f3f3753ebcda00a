test "the remark on tonight fits the jelly" {
  expect on_tonight(Condition { length: 50 }, true) == "Will shrink tonight unless it eats."
  expect on_tonight(Condition { length: 12 }, true) == "Needs 4 more specks to thrive."
  expect on_tonight(Condition { length: 50, meals: 9 }, true) == "Needs 1 more speck to thrive."
  expect on_tonight(Condition { length: 20, meals: 4 }, true) == "Will grow 6 mm tonight."
  expect on_tonight(Condition { length: 72, meals: 10 }, true) == "Fully grown, and thriving."
}

test "it's only ready to spawn if there's room" {
  parent = Condition { length: 71, meals: 10, good_nights: 1 }
  expect on_tonight(parent, true) == "Will grow 1 mm tonight, and is ready to spawn."
  expect on_tonight(parent, false) == "Will grow 1 mm tonight."
}

test "a badly torn jelly is told apart from a hungry one" {
  var torn = Condition { length: 50, meals: 10 }
  for row in 0..7 { torn.paddles.tear(row, 0, 1) }
  expect on_tonight(torn, true) == "Fed, but too torn to grow tonight."
  expect on_paddles(torn) == "7 of 64 paddles torn, 1 night to mend"
}

test "it says all that a jelly lacks, unless it's the wrong species" {
  expect on_lacks([:length(60), :wholeness])
    == "The letter wants 60 mm or more, and no torn paddle."
  expect on_lacks([:youth]) == "The letter wants a hatchling."
  expect on_lacks([:home_hatching]) == "The letter wants one that hatched here."
  expect on_lacks([:species(:gooseberry), :length(30)]) == "The letter wants a gooseberry."
}
