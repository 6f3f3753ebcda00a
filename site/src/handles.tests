import test_tabs { BrowserTab, css, role }
import ./helpers { open_tank, pixel_of, readings }

with test_tabs

fn point_to(tab: BrowserTab, point: Vector) {
  pixel = pixel_of(tab, point)
  tab.point_at(css(".porthole"), pixel.x, pixel.y)
}

// Inlet B starts at the bottom of the tank.
const knob_b = Vector { y: 1.05 }
const as_it_began: List<Text> = ["4 of 10", "70° clockwise", "180° from the top"]

test "dragging a knob chooses its inlet and moves it, until it's let go" {
  tab = open_tank()
  point_to(tab, knob_b)
  tab.pointer_down()
  expect readings(tab) == as_it_began and tab.is_visible("Release a pinch from B")
  point_to(tab, Vector { x: 0.9 })
  tab.pointer_up()
  point_to(tab, Vector { x: 1.05, y: 0.02 })
  expect readings(tab) == ["4 of 10", "70° clockwise", "90° from the top"]
}

test "dragging a tip sets the aim and the flow" {
  tab = open_tank()
  tab.hover(css(".tip[data-inlet=B]"))
  tab.pointer_down()
  point_to(tab, Vector { y: 0.505 })
  tab.pointer_up()
  expect readings(tab) == ["8 of 10", "at the middle", "180° from the top"]
}

test "Escape undoes a drag, and the rest of it is ignored" {
  tab = open_tank()
  point_to(tab, knob_b)
  tab.pointer_down()
  point_to(tab, Vector { x: 0.9 })
  tab.press("escape")
  point_to(tab, Vector { x: -0.9 })
  tab.pointer_up()
  expect readings(tab) == as_it_began
}

test "a second finger doesn't take over a drag, and a canceled touch undoes it" {
  tab = open_tank(has_touch: true)
  (start, end) = (pixel_of(tab, knob_b), pixel_of(tab, Vector { x: 0.9 }))
  other = pixel_of(tab, Vector { x: -0.91, y: -0.525 })
  tab.finger_down(css(".porthole"), start.x, start.y)
  tab.finger_down(css(".porthole"), other.x, other.y, finger: 2)
  tab.finger_move(css(".porthole"), other.x, other.y + 80.0, finger: 2)
  tab.finger_up(finger: 2)
  tab.finger_move(css(".porthole"), end.x, end.y)
  expect readings(tab)[2] == "90° from the top"
  tab.cancel_touch()
  expect readings(tab) == as_it_began
  tab.click(role(:tab, "C"))
  expect readings(tab)[2] == "300° from the top"
}
