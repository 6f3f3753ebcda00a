import ./condition { Condition }

fn jelly_of(condition: Condition) -> Jelly { Jelly(3, condition, Vector {}, 0.0) }

test "every paddle lies within the jelly's length, on its own side" (
  condition: Condition,
  time: u16,
) {
  for mark in marks(jelly_of(condition), F64(time) / 10.0) {
    expect mark.from.length() < 1.0 and mark.to.length() < 1.0
    expect (mark.from.x > 0.0) == (mark.row < 4)
  }
}

test "each paddle has one mark, and a torn one looks torn" {
  var condition = Condition { length: 50 }
  condition.paddles.tear(5, 2, 1)
  all = marks(jelly_of(condition), 0.0)
  expect Set.of(all.map(mark => (mark.row, mark.seat))).size == 64
  expect all.filter(mark => mark.look == :torn).map(mark => (mark.row, mark.seat)) == [(5, 2)]
}

// If they overlapped, an intact paddle's shimmer would cover a torn one.
test "a row's paddles lie end to end, from the tail to the mouth" (
  condition: Condition,
  time: u16,
) {
  for row in marks(jelly_of(condition), F64(time) / 10.0).chunks(8) {
    expect row[0].from.y > 0.8 and row[7].to.y < -0.6
    expect row.all(mark => mark.to.y < mark.from.y)
    for seat in 1..8 { expect row[seat - 1].to.distance_to(row[seat].from) < 1e-9 }
  }
}
