import math { pi }
import ./samples { Degrees, gooseberry, wheel }

fn adult_at(x: F64, y: F64, heading: F64) -> Jelly {
  Jelly(0, Condition { length: 40 }, Vector { x, y }, heading)
}

fn after(seconds: Int, take jelly: Jelly, others: [Thing] = []) -> Jelly {
  for _ in 0..seconds * 10 { jelly.advance(Current([]), others, 0.1) }
  jelly
}

fn torn_rows(jelly: Jelly) -> List<Int> {
  var rows = List<Int>()
  for row in 0..8 {
    for seat in 0..8 {
      if jelly.condition.paddles.tear_at(row, seat) > 0 { rows.push(row) }
    }
  }

  rows
}

test "alone in still water, it swims straight on, mouth first" {
  jelly = after(10, adult_at(0.0, 0.0, pi / 2.0))
  expect jelly.center.distance_to(Vector { x: 0.09, y: 0.08 }) < 0.001
  expect jelly.heading == pi / 2.0 and jelly.knocks == 0
}

test "the glass tears two paddles on the side that met it, and the jelly goes limp" {
  jelly = after(1, adult_at(0.0, 0.9, pi / 2.0))
  expect torn_rows(jelly) == [0, 0] and jelly.stroke == :halted and jelly.knocks == 1
  expect torn_rows(after(1, adult_at(0.0, 0.9, -pi / 2.0))) == [4, 4]
  expect after(2, jelly).stroke != :halted
}

// The nights that each paddle of the first row on either side needs, from the tail to the mouth.
fn first_tears(heading: F64) -> List<Int> {
  torn = after(1, adult_at(0.0, 0.9, heading)).condition.paddles
  List.filled_by(8, seat => torn.tear_at(0, seat) + torn.tear_at(4, seat))
}

test "the glass tears the end that met it, for two nights and three" {
  expect first_tears(0.1) == [3, 2, 0, 0, 0, 0, 0, 0]
  expect first_tears(pi / 2.0) == [0, 0, 0, 3, 2, 0, 0, 0]
  expect first_tears(pi - 0.1) == [0, 0, 0, 0, 0, 0, 3, 2]
}

test "one that lies on the glass is limp for a second and a half, and torn every five" {
  var jelly = adult_at(0.0, 0.9, pi), limp_steps = List<Int>()
  for step in 0..24 {
    jelly.advance(Current([]), [], 0.25)
    if jelly.stroke == :halted { limp_steps.push(step) }
  }

  expect limp_steps == [0, 1, 2, 3, 4, 5, 6, 20, 21, 22, 23] and jelly.knocks == 2
}

test "the drain tears four" {
  jelly = after(1, Jelly(0, Condition { length: 12 }, glass.drain, pi / 2.0))
  expect torn_rows(jelly) == [4, 5, 6, 7] and jelly.condition.paddles.nights_to_mend() == 4
  head_on = after(1, Jelly(0, Condition { length: 12 }, glass.drain, 0.1))
  for row in 4..8 { expect head_on.condition.paddles.tear_at(row, 6) == 4 }
}

// The proof would let a jelly that's torn already come to no more harm.
test "a knock tears a torn jelly just where it would a whole one" (
  worn: Paddles,
  heading: Degrees,
  is_drain: Bool,
) {
  place = if is_drain { glass.drain } else { Vector { y: 1.0 } }
  whole = Jelly(0, Condition { length: 40 }, place, F64(heading).to_radians())
  torn = Jelly { ..whole, condition: Condition { length: 40, paddles: worn } }
  fresh = whole.advanced(Current([]), [], 0.0).condition.paddles
  found = torn.advanced(Current([]), [], 0.0).condition.paddles
  expect fresh.torn_count() == (if is_drain { 4 } else { 2 })
  for row in 0..8 {
    for seat in 0..8 {
      expect found.tear_at(row, seat) == max(worn.tear_at(row, seat), fresh.tear_at(row, seat))
    }
  }
}

test "each knock on one side tears the next row" {
  start = adult_at(0.0, 0.9, pi / 2.0)
  rows = List.filled_by(5, knocks => torn_rows(after(1, Jelly { ..start, knocks })))
  expect rows == [[0, 0], [1, 1], [2, 2], [3, 3], [0, 0]]
}

test "a speck against its side turns it that way, and one out of reach changes nothing" {
  start = adult_at(0.0, 0.0, pi)
  expect after(2, start, [Thing { kind: :speck, center: Vector { x: -0.08 } }]).heading > pi + 0.5
  expect after(2, start, [Thing { kind: :speck, center: Vector { x: -0.12 } }]) == after(2, start)
}

test "it stops turning within a second of losing touch" {
  turning_jelly =
    after(1, adult_at(0.0, 0.0, pi), [Thing { kind: :speck, center: Vector { x: -0.08 } }])
  expect turning_jelly.stroke == :right and after(1, turning_jelly).stroke == :ahead
}

test "a neighbor that overlaps it pushes it away, and a speck doesn't" {
  start = adult_at(0.0, 0.0, pi)
  beside = Vector { x: 0.05 }
  expect start.advanced(Current([]), [Thing { kind: :speck, center: beside }], 0.1)
    == start.advanced(Current([]), [], 0.1)
  expect start.advanced(
    Current([]),
    [Thing { kind: :jelly, center: beside, radius: 0.1 }],
    0.1,
  ).center.x < -0.001
}

// An adult that faces down the tank, with this many paddles torn on its right and on its left.
fn torn_adult(on_right: Int, on_left: Int) -> Jelly {
  var condition = Condition { length: 40 }
  for i in 0..on_right { condition.paddles.tear(i % 4, i / 4, 1) }
  for i in 0..on_left { condition.paddles.tear(4 + i % 4, i / 4, 1) }
  Jelly(0, condition, Vector {}, pi)
}

// How far it swims in a second of still water, apart from sinking, and how far it turns.
fn effort(take jelly: Jelly, stroke: Stroke) -> (F64, F64) {
  jelly = Jelly { ..jelly, stroke, since_knock: 0.0 }
  jelly.advance(Current([]), [], 1.0)
  (jelly.center.y - Drifter.adult.sinking, jelly.heading - pi)
}

fn is_near(found: (F64, F64), wanted: (F64, F64)) -> Bool {
  (found.0 - wanted.0).abs() < 1e-9 and (found.1 - wanted.1).abs() < 1e-9
}

test "it swims and turns by the paddles that are intact and beating" {
  expect is_near(effort(torn_adult(0, 0), :ahead), (0.009, 0.0))
  expect is_near(effort(torn_adult(8, 8), :ahead), (0.00675, 0.0))
  expect is_near(effort(torn_adult(0, 0), :right), (0.0045, 0.7))
  expect is_near(effort(torn_adult(32, 16), :right), (0.00225, 0.35))
  expect is_near(effort(torn_adult(8, 32), :left), (0.003375, -0.525))
}

test "with no paddle at work, it neither swims nor turns" {
  expect is_near(effort(torn_adult(0, 0), :halted), (0.0, 0.0))
  expect is_near(effort(torn_adult(32, 0), :left), (0.0, 0.0))
  for stroke in Stroke.all {
    expect is_near(effort(torn_adult(32, 32), stroke), (0.0, 0.0))
  }
}

test "a neighbor that's out of reach changes nothing" {
  start = adult_at(0.0, 0.0, pi)
  expect after(5, start, [adult_at(0.21, 0.05, 0.0).as_thing()]) == after(5, start)
  expect after(5, start, [adult_at(0.15, 0.05, 0.0).as_thing()]).center.x < -0.01
}

test "a whole day's food and a full tank of neighbors change nothing from out of reach" {
  start = adult_at(0.0, 0.0, pi)
  specks = List.filled_by(240, i => Thing { kind: :speck, center: Vector.toward(F64(i)) * 0.3 })
  neighbors = List.filled_by(11, i => adult_at(0.5, F64(i) / 20.0, 0.0).as_thing())
  expect after(5, start, neighbors + specks) == after(5, start)
}

test "at every size and heading, its mouth reaches the front of its circle and no further" {
  for length in 12..=72 {
    for turn in 0..36 {
      jelly = Jelly(0, Condition { length }, Vector { x: 0.3, y: -0.2 }, F64(turn) * tau / 36.0)
      (mouth, reach) = jelly.mouth()
      tip = mouth + Vector.toward(jelly.heading) * reach
      expect (tip.distance_to(jelly.center) - jelly.radius()).abs() < 1e-9
      expect mouth.distance_to(jelly.center) + reach < jelly.radius() + 1e-9
      expect (reach / jelly.radius() - (if length < 36 { 1.0 } else { 0.7 })).abs() < 1e-9
    }
  }
}

test "at every size, a gooseberry fishes with its whole circle, and floats" {
  for length in 12..=30 {
    berry = Jelly(0, gooseberry(length), Vector {}, pi / 2.0)
    expect berry.mouth() == (berry.center, (F64(length) / 2.0 + 15.0) / 200.0)
    expect after(10, berry).center.distance_to(Vector { x: 0.09, y: -0.28 }) < 0.001
    expect after(40, berry).knocks > 0
  }
}

test "a wheel of water tumbles it the same way round" {
  var jelly = adult_at(0.0, 0.0, 1.0)
  jelly.advance(Current(wheel(4)), [], 0.1)
  expect jelly.heading > 1.005
}

test "growing doesn't press it against the glass" {
  evening = Jelly(0, Condition { length: 40, meals: 10 }, Vector { x: 0.89 }, 0.0)
  jelly = evening.after_night(each(Night.all))
  expect jelly.condition.length == 43 and not glass.is_touching(jelly.center, jelly.radius())
  expect jelly.center.distance_to(Vector { x: 0.89 }) < 0.01
}
