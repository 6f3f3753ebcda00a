// These read the canvas back, with the tank paused so that everything is where it was put.
import random
import test_tabs { BrowserTab, TestColor, css, wait }
import ./helpers { is_rainbow, open_tank, pick, pixel_of, posed, tank_in }
import ./rules/aquarium { Aquarium, first_inlets }
import ./rules/condition { Condition }
import ./rules/inlet { Inlet }
import ./rules/jelly { Jelly }
import ./rules/samples { gooseberry }
import ./rules/tank { Tank }

with test_tabs

fn show_still(tank: Tank) -> BrowserTab {
  tab = open_tank(saved: Aquarium { tank }, is_still: true)
  wait(1s)
  tab
}

// The colors along a line across the tank.
fn colors(tab: BrowserTab, from: Vector, to: Vector, count: Size = 30) -> List<TestColor> {
  (start, end) = (pixel_of(tab, from), pixel_of(tab, to))
  List.filled_by(count, i => {
    pixel = start + (end - start) * (F64(i) / F64(count))
    tab.color_at(css("#tank"), pixel.x, pixel.y)
  })
}

// Whether a full-grown, upright jelly shimmers on its left side, and on its right.
fn shimmering_sides(tab: BrowserTab, center: Vector) -> List<Bool> {
  [-1.0, 1.0].map(side => {
    (inner, outer) = (Vector { x: side * 0.012, y: 0.06 }, Vector { x: side * 0.11, y: -0.04 })
    colors(tab, center + inner, center + outer).any(is_rainbow)
  })
}

test "a jelly is drawn where it is, and shimmers only where it's intact" {
  var torn = Condition { length: 72 }
  for row in 0..4 {
    for seat in 0..8 { torn.paddles.tear(row, seat, 1) }
  }

  (whole_at, torn_at) = (Vector { x: -0.3, y: 0.4 }, Vector { x: 0.4, y: 0.2 })
  var tank = Tank(first_inlets)
  tank.add(Condition { length: 72 }, whole_at, 0.0)
  tank.add(torn, torn_at, 0.0)
  tab = show_still(tank)
  expect shimmering_sides(tab, whole_at) == [true, true]
  expect shimmering_sides(tab, torn_at) == [true, false]
}

test "a turning jelly shimmers only on the outside of its turn" {
  var tank = Tank(first_inlets)
  tank.add(Condition { length: 72 }, Vector {}, 0.0)
  tab = show_still(posed(tank, :left))
  expect tab.is_visible("Turning left") and shimmering_sides(tab, Vector {}) == [false, true]
  tab.close()
  other = show_still(posed(tank, :right))
  expect other.is_visible("Turning right") and shimmering_sides(other, Vector {}) == [true, false]
}

fn torn_from(first_seat: Size) -> Condition {
  var torn = Condition { length: 72 }
  for row in 0..8 {
    for seat in first_seat..8 { torn.paddles.tear(row, seat, 1) }
  }

  torn
}

test "a jelly is drawn at its true heading and length" {
  var tank = Tank(first_inlets)
  tank.add(torn_from(2), Vector {}, 0.8)
  tab = show_still(tank)

  // Only the tail shimmers, and its tip is 36 mm from the middle, which is 0.18 of the radius.
  tail = Vector.toward(0.8) * -1.0
  across = tail.turned_right() * 0.06
  expect colors(tab, tail * 0.145 - across, tail * 0.145 + across).any(is_rainbow)
  expect not colors(tab, tail * 0.185 - across, tail * 0.185 + across).any(is_rainbow)
  expect not colors(tab, tail * 0.09 - across, tail * 0.09 + across).any(is_rainbow)
}

test "a hatchling is drawn at its true length, and not at that of its tentacles" {
  var tank = Tank(first_inlets)
  tank.add(Condition { length: 35 }, Vector {}, 0.0)
  tab = show_still(tank)

  // Its tail is 0.0875 of the radius from its middle, and its tentacles reach to 0.1425.
  (left, right) = (Vector { x: -0.08 }, Vector { x: 0.08 })
  (inside, beyond) = (Vector { y: 0.07 }, Vector { y: 0.095 })
  expect colors(tab, inside + left, inside + right, count: 60).any(is_rainbow)
  expect not colors(tab, beyond + left, beyond + right, count: 60).any(is_rainbow)
}

fn portrait_shimmers(tab: BrowserTab) -> Bool {
  size = tab.bounding_box(css("#portrait")).width
  List.filled_by(40, i => size * (0.3 + F64(i) / 100.0)).any(at => {
    color = tab.color_at(css("#portrait"), at, at)
    color.a > 100 and is_rainbow(color)
  })
}

test "the close-up is a picture of the jelly that's picked" {
  var tank = Tank(first_inlets)
  tank.add(Condition { length: 72 }, Vector { x: -0.4 }, 0.0)
  tank.add(torn_from(0), Vector { x: 0.4 }, 0.0)
  tab = show_still(tank)
  expect portrait_shimmers(tab)
  pick(tab, "Prism")
  wait(1s)
  expect not portrait_shimmers(tab)
}

fn run_for_a_moment(tab: BrowserTab) {
  tab.click("Real time")
  wait(1s)
  tab.click("Pause")
  wait(1s)
}

fn portrait_colors(tab: BrowserTab) -> List<TestColor> {
  size = tab.bounding_box(css("#portrait")).width
  List.filled_by(40, i => tab.color_at(css("#portrait"), size * (0.3 + F64(i) / 100.0), size / 2.0))
}

test "the colors run along the rows while the tank runs, and hold still while it's paused" {
  var tank = Tank(first_inlets)
  tank.add(Condition { length: 72 }, Vector {}, 0.0)
  tab = show_still(tank)
  before = portrait_colors(tab)
  wait(1s)
  expect portrait_colors(tab) == before
  run_for_a_moment(tab)
  expect tab.is_visible("Swimming ahead") and portrait_colors(tab) != before
}

test "the silt comes and goes on the canvas as the water moves" {
  tab = show_still(Tank(first_inlets))
  (left, right) = (Vector { x: -0.8, y: 0.25 }, Vector { x: 0.5, y: 0.25 })
  run_for_a_moment(tab)
  before = colors(tab, left, right, count: 300)
  run_for_a_moment(tab)
  after = colors(tab, left, right, count: 300)

  // The shafts of light sway too, but they're much fainter than a streak.
  changes = List.filled_by(300, i => (Int(after[i].b) - Int(before[i].b)).abs())
  expect changes.count(change => change > 15) >= 5
}

// How many of twelve points on a ring round a jelly are bright white.
fn white_points(tab: BrowserTab, jelly: Jelly, radius_mm: F64) -> Int {
  ring = List.filled_by(
    12,
    i => jelly.center + Vector.toward(F64(30 * i + 15).to_radians()) * (radius_mm / 200.0),
  )
  ring.count(point => colors(tab, point, point, count: 1).all(c => c.r > 130 and not is_rainbow(c)))
}

test "the watched jelly is marked with the circle that it touches things by, which follows it" {
  tab = show_still(Aquarium().tank)
  (opal, pip) = (Aquarium().tank.jellies[0], Aquarium().tank.jellies[3])
  expect white_points(tab, opal, 33.0) == 12 and white_points(tab, opal, 35.0) == 0
  expect white_points(tab, pip, 23.0) == 0

  // Pip is 24 mm long, and has 11 mm of tentacle.
  pick(tab, "Pip")
  wait(1s)
  expect white_points(tab, pip, 23.0) == 12 and white_points(tab, opal, 33.0) == 0
  run_for_a_moment(tab)
  moved = tank_in(tab).jellies[3]
  expect moved.center.distance_to(pip.center) > 0.03 and white_points(tab, moved, 23.0) == 12
}

test "a jelly that has just met the glass is limp, and doesn't shimmer at all" {
  var tank = Tank(first_inlets), rng = random.new(1)
  tank.add(Condition { length: 72 }, Vector { x: -1.0 }, 0.0)
  tank.advance(edit rng)
  tab = show_still(tank)
  expect tab.is_visible("Limp after a knock")
  expect shimmering_sides(tab, tank.jellies[0].center) == [false, false]
  expect colors(tab, Vector { x: -1.02 }, Vector { x: -1.03 }, count: 1).all(c => c.r > c.b)
}

test "each floating speck is drawn in amber, where it is" {
  var tank = Tank(first_inlets), rng = random.new(1)
  tank.feed(0, edit rng)
  for _ in 0..60 { tank.advance(edit rng) }
  tab = show_still(tank)
  expect tank.food.floating.size == 30
  for speck in tank.food.floating {
    expect colors(tab, speck.position, speck.position, count: 1).all(c => c.r > c.b + 60)
  }
}

test "the paths are drawn only when they're asked for, with the hatchlings' inside the adults'" {
  tab = show_still(Aquarium().tank)
  (middle, between, rim) = (Vector { x: -0.2 }, Vector { x: -0.55 }, Vector { x: -0.85 })
  expect not colors(tab, middle, between, count: 100).any(is_teal)
  expect not colors(tab, between, rim, count: 100).any(is_violet)
  tab.click("Show paths")
  wait(1s)
  (inner, outer) = (colors(tab, middle, between, count: 100), colors(tab, between, rim, count: 100))
  expect inner.any(is_teal) and not inner.any(is_violet)
  expect outer.any(is_violet) and not outer.any(is_teal)
  expect not (inner + outer).any(is_pink)
}

test "a gooseberry's path has a color of its own" {
  var tank = Tank(first_inlets)
  tank.add(gooseberry(24), Vector {}, 0.0)
  tab = show_still(tank)
  (from, to) = (Vector { x: -0.3 }, Vector { x: -0.9 })
  expect not colors(tab, from, to, count: 200).any(is_pink)
  tab.click("Show paths")
  wait(1s)
  across = colors(tab, from, to, count: 200)
  expect across.any(is_pink) and not across.any(is_teal)
}

test "the food's trail is drawn as lines, and in nothing like the amber of a speck" {
  tab = show_still(Tank(first_inlets))

  // This runs along one line of the hatching, where the food sweeps past the glass.
  (from, to) = (Vector { x: 0.52, y: 0.72 }, Vector { x: 0.72, y: 0.52 })
  expect not colors(tab, from, to).any(is_olive)
  tab.click("Show paths")
  wait(1s)
  expect colors(tab, from, to).all(is_olive)
  across = colors(tab, Vector { x: 0.5, y: 0.5 }, Vector { x: 0.68, y: 0.68 }, count: 100)
  expect not across.all(is_olive) and across.all(color => color.r < color.g)
}

fn is_olive(color: TestColor) -> Bool {
  color.r > 24 and color.g > color.r and color.g + 10 > color.b
}

fn is_teal(color: TestColor) -> Bool {
  color.g > 80 and color.g > color.b - 22 and color.g > color.r + 30
}

fn is_pink(color: TestColor) -> Bool { color.r > color.g + 15 and color.b < color.r + 30 }

fn is_violet(color: TestColor) -> Bool {
  color.r > 60 and color.r >= color.g - 5 and color.b > color.r + 30
}

// How far along a line across its path the circle round the watched jelly is, in pixels.
fn edge_of_circle(tab: BrowserTab, from: Vector) -> F64 {
  start = pixel_of(tab, from)
  whites = List.filled_by(24, i => {
    F64(max(0, tab.color_at(css("#tank"), start.x, start.y - F64(i)).r - 110))
  })

  List.filled_by(24, i => F64(i) * whites[i]).sum() / whites.sum()
}

test "a jelly moves a little in every frame, and not in a jump at each step" {
  set_time_limit(120s)
  var tank = Tank([Inlet { place: 60, aim: 70, flow: 10 }; 3])
  tank.add(Condition { length: 40 }, Vector { x: -0.6 }, 0.0)
  tab = show_still(tank)
  tab.set_frame_rate(50)
  wait(500ms)
  tab.click("Real time")
  edges = List.filled_by(9, _ => {
    wait(20ms)
    edge_of_circle(tab, Vector { x: -0.6, y: -0.09 })
  })

  expect List.filled_by(7, i => edges[i + 2] - edges[i + 1]).all(moved => 0.3 < moved < 3.0)
}
