// These read the close-up back, since there's nothing behind the jelly there.
import json
import test_tabs { BrowserTab, TestColor, css, wait }
import ../helpers { is_rainbow, open_tank, posed, write_save }
import ../rules/aquarium { Aquarium, first_inlets }
import ../rules/condition { Condition, Length }
import ../rules/paddles { Stroke }
import ../rules/samples { gooseberry }
import ../rules/tank { Tank }

with test_tabs

fn open_paused() -> BrowserTab {
  tab = open_tank(is_still: true)
  tab.resize(1280, 800, pixel_ratio: 2.0)
  tab
}

// Puts one jelly in the close-up, as the save of a tab that's ahead of this one would.
fn show(tab: BrowserTab, condition: Condition, stroke: Stroke) -> Jelly {
  var tank = Tank(first_inlets)
  tank.add(condition, Vector {}, 0.0)
  aquarium = Aquarium { tank: posed(tank, stroke), deeds: 100 }
  write_save(tab, json.encode(aquarium))
  wait(500ms)
  aquarium.tank.jellies[0]
}

// The colors at some points in the jelly's own frame.
fn colors(tab: BrowserTab, jelly: Jelly, points: [Vector]) -> List<TestColor> {
  half = tab.bounding_box(css("#portrait")).width / 2.0
  points.map(point => {
    pixel = Vector { x: half, y: half } + point * (half / (reach(jelly) * 1.08))
    tab.color_at(css("#portrait"), pixel.x, pixel.y)
  })
}

fn paddle_colors(tab: BrowserTab, condition: Condition, stroke: Stroke) -> List<TestColor> {
  jelly = show(tab, condition, stroke)
  colors(tab, jelly, anatomy.marks(jelly, 0.0).map(mark => (mark.from + mark.to) / 2.0))
}

// A word for each row, with a * for each paddle that's lit. The trough of a wave is too dim to tell
// by its color, so a paddle counts as lit if it differs at all from the limp jelly's.
fn picture(found: [TestColor], limp: [TestColor]) -> Text {
  signs = List.filled_by(64, i => if found[i] == limp[i] { "." } else { "*" })
  signs.chunks(8).map(row => row.join("")).join(" ")
}

// Rows overlap at the body's edge, so the tears there run across a whole side.
fn tattered(take condition: Condition) -> Condition {
  for row in 0..4 {
    condition.paddles.tear(row, 2, row + 1)
    condition.paddles.tear(row + 4, 6, row + 1)
  }

  condition.paddles.tear(7, 4, 1)
  condition
}

fn expect_true_shimmer(tab: BrowserTab, whole: Condition) {
  right_side = "**.***** **.***** **.***** **.*****"
  left_side = "******.* ******.* ******.* ****.*.*"
  dark_side = "........ ........ ........ ........"
  limp = paddle_colors(tab, tattered(whole), :halted)
  expect not limp.any(is_rainbow)
  ahead = paddle_colors(tab, tattered(whole), :ahead)
  expect picture(ahead, limp) == "{right_side} {left_side}"
  expect ahead.chunks(8).all(row => row.any(is_rainbow))
  expect picture(paddle_colors(tab, tattered(whole), :left), limp) == "{right_side} {dark_side}"
  expect picture(paddle_colors(tab, tattered(whole), :right), limp) == "{dark_side} {left_side}"
}

test "each paddle of an adult is lit exactly if it's intact and beating" {
  set_time_limit(120s)
  expect_true_shimmer(open_paused(), Condition { length: 72 })
}

test "each paddle of a hatchling is lit exactly if it's intact and beating" {
  set_time_limit(120s)
  expect_true_shimmer(open_paused(), Condition { length: 35 })
}

test "each paddle of a gooseberry is lit exactly if it's intact and beating" {
  set_time_limit(120s)
  expect_true_shimmer(open_paused(), gooseberry(30))
}

test "in the dark too, each paddle is lit exactly if it's intact and beating" {
  set_time_limit(120s)
  tab = open_paused()
  tab.click("Lights out")
  wait(2100ms)
  expect_true_shimmer(tab, Condition { length: 72 })
  expect tab.is_visible("The night passes…")
}

test "the circle that it's drawn in is its body, and a hatchling's 11 mm of tentacle" {
  expect (reach(Jelly(0, Condition { length: 22 }, Vector {}, 0.0)) - 2.0).abs() < 1e-9
  expect (reach(Jelly(0, Condition { length: 36 }, Vector {}, 0.0)) - 1.0).abs() < 1e-9
}

// Whether anything is painted on a ring, whose radius is a share of the jelly's circle's.
fn is_painted_at(tab: BrowserTab, jelly: Jelly, share: F64) -> Bool {
  ring = List.filled_by(
    360,
    degrees => Vector.toward(F64(degrees).to_radians()) * (reach(jelly) * share),
  )
  colors(tab, jelly, ring).any(color => color.a > 0)
}

test "the flesh and the tentacles fill the circle that's kept inside the glass, and stay in it" {
  set_time_limit(120s)
  tab = open_paused()
  lengths: List<Length> = [12, 35, 72]
  for length in lengths {
    jelly = show(tab, Condition { length, meals: 4 }, :ahead)
    expect is_painted_at(tab, jelly, 0.96) and not is_painted_at(tab, jelly, 1.03)
  }
}

test "a gooseberry's tentacles reach the edge of its circle, and stay in it" {
  set_time_limit(120s)
  tab = open_paused()
  jelly = show(tab, Condition { ..gooseberry(each(12, 30)), meals: 6 }, :ahead)
  expect is_painted_at(tab, jelly, 0.96) and not is_painted_at(tab, jelly, 1.03)
}

// How many of 36 points on a ring round the body are bright. The ring's radius is half its length.
fn bright_points(tab: BrowserTab, condition: Condition) -> Int {
  ring = List.filled_by(36, i => Vector.toward(F64(10 * i).to_radians()))
  colors(tab, show(tab, condition, :halted), ring).count(color => color.a > 100)
}

test "a gooseberry has a bright, round edge, which a lobed hatchling of its length hasn't" {
  tab = open_paused()
  expect bright_points(tab, gooseberry(24)) == 36
  expect bright_points(tab, Condition { length: 24 }) < 9
}
