test "the remark on tonight fits the jelly" {
  expect on_tonight(Condition { length: 50 }, false) == "Will shrink tonight unless it eats."
  expect on_tonight(Condition { length: 12 }, false) == "Needs 4 more specks to thrive."
  expect on_tonight(Condition { length: 50, meals: 9 }, false) == "Needs 1 more speck to thrive."
  expect on_tonight(Condition { length: 20, meals: 4 }, false) == "Will grow 6 mm tonight."
  expect on_tonight(Condition { length: 72, meals: 10 }, false) == "Fully grown, and thriving."
}

test "one that's due is ready to spawn if it would get a hatchling, and otherwise has no room" {
  parent = Condition { length: 71, meals: 10, good_nights: 1 }
  expect on_tonight(parent, true) == "Will grow 1 mm tonight, and is ready to spawn."
  expect on_tonight(parent, false) == "Will grow 1 mm tonight, but there's no room for its young."
  grown = Condition { ..parent, length: 72 }
  expect on_tonight(grown, true) == "Fully grown, and ready to spawn."
  expect on_tonight(grown, false) == "Fully grown, but there's no room for its young."
}

test "a badly torn jelly is told apart from a hungry one" {
  var torn = Condition { length: 50, meals: 10 }
  for row in 0..7 { torn.paddles.tear(row, 0, 1) }
  expect on_tonight(torn, false) == "Fed, but too torn to grow tonight."
  expect on_paddles(torn) == "7 of 64 paddles torn, 1 night to mend"
}

test "a badly torn jelly that's hungry isn't told that food will make it thrive" {
  var torn = Condition { length: 50 }
  for row in 0..7 { torn.paddles.tear(row, 0, 1) }
  for hungry in [Condition { ..torn, meals: each(1..10) }, Condition { ..torn, length: 12 }] {
    expect on_tonight(hungry, false) == "It's too torn to grow tonight."
  }
}

test "it says all that a jelly lacks, unless it's the wrong species" {
  expect on_lacks([:length(60), :wholeness])
    == "The letter wants 60 mm or more, and no torn paddle."
  expect on_lacks([:youth]) == "The letter wants a hatchling."
  expect on_lacks([:home_hatching]) == "The letter wants one that hatched here."
  expect on_lacks([:species(:gooseberry), :length(30)]) == "The letter wants a gooseberry."
}
