fn shimmering_rows(paddles: Paddles, stroke: Stroke, seat: Seat) -> List<Int> {
  var rows = List<Int>()
  for row in 0..row_count {
    if paddles.shimmers(stroke, row, seat) { rows.push(row) }
  }

  rows
}

test "a turn rests the rows on its inside, and a halt rests them all" {
  expect shimmering_rows(Paddles(), :ahead, 0) == [0, 1, 2, 3, 4, 5, 6, 7]
  expect shimmering_rows(Paddles(), :left, 0) == [0, 1, 2, 3]
  expect shimmering_rows(Paddles(), :right, 0) == [4, 5, 6, 7]
  expect shimmering_rows(Paddles(), :halted, 0) == []
}

test "a torn paddle is dark until its last night of mending" {
  var paddles = Paddles()
  paddles.tear(2, 5, 2)
  expect paddles.nights_to_mend() == 2 and paddles.thrust(:ahead) == 63.0 / 64.0
  expect shimmering_rows(paddles, :ahead, 4).size == 8
  paddles.mend()
  expect shimmering_rows(paddles, :ahead, 5) == [0, 1, 3, 4, 5, 6, 7]
  paddles.mend()
  expect shimmering_rows(paddles, :ahead, 5).size == 8 and paddles.torn_count() == 0
}
