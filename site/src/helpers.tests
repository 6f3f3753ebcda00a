import json
import test_tabs { BrowserTab, TestColor, becomes_true, css, open_blank_tab, role, wait }
import ./paint/scene
import ./rules/aquarium { Aquarium }
import ./rules/paddles { Stroke }
import ./rules/tank { Tank }
import ./rules/vector { Vector }

// Opens the page at a low frame rate, so that a test can wait for minutes.
pub fn open_tank(
  saved: Aquarium? = none,
  has_touch: Bool = false,
  is_still: Bool = false,
) -> BrowserTab {
  tab = open_blank_tab()
  if has_touch { tab.add_touch_screen() }
  tab.set_reduced_motion(is_still)
  tab.resize(1280, 800)
  tab.set_frame_rate(4)
  if saved is some(aquarium) { tab.store(:local, "aquarium", json.encode(aquarium)) }
  tab.visit("/")
  tab
}

// The specks that are floating, eaten and filtered.
pub fn ledger(tab: BrowserTab) -> List<Int> {
  tab.texts(css(".ledger dd")).map(text => text.to_int() else panic("a count isn't a number"))
}

// Where a point of the tank is on the canvas.
pub fn pixel_of(tab: BrowserTab, point: Vector) -> Vector {
  half = tab.bounding_box(css("#tank")).width / 2.0
  Vector { x: half, y: half } + point * (half / scene.extent)
}

// Water and flesh are both bluish gray, with red the least and blue the most, and not far apart.
pub fn is_rainbow(color: TestColor) -> Bool {
  color.r > color.g + 10 or color.g > color.b + 10 or color.b > color.r + 120
}

// The tank with every jelly in the middle of one stroke, as a saved one may be.
pub fn posed(tank: Tank, stroke: Stroke) -> Tank {
  edited = json.decode<Tank>(json.encode(tank).replace(`"ahead"`, json.encode(stroke)))
  expect edited.jellies.all(jelly => jelly.stroke == stroke)
  edited
}

// Hiding the tab makes it save.
pub fn saved_tank(tab: BrowserTab) -> Tank {
  tab.hide()
  saved = json.decode<Aquarium>(tab.stored(:local, "aquarium") else "")
  tab.show()
  saved.tank
}

pub fn pass_night(tab: BrowserTab) {
  tab.click("Lights out")
  wait(6s)
}

pub fn pick(tab: BrowserTab, name: Str) { tab.click(css(".resident .name", text: name)) }

pub fn open_letters(tab: BrowserTab) { tab.click(css(".residents [role=tab]:nth-child(2)")) }

// Sets the aim and flow of A, B and C in turn, which leaves C chosen.
pub fn set_inlets(tab: BrowserTab, settings: [(Int, Int)]) {
  for i, (aim, flow) in settings {
    tab.click(role(:tab, ["A", "B", "C"][i]))
    tab.type("Aim", "{aim}")
    tab.type("Flow", "{flow}")
  }
}

// Turns inlet C across the wheel, as a good keeper would, and feeds from it until all five are
// full.
pub fn feed_everyone(tab: BrowserTab) {
  for (letter, aim) in [("A", "70"), ("B", "70"), ("C", "-20")] {
    tab.click(role(:tab, letter))
    tab.type("Flow", "5")
    tab.type("Aim", aim)
  }

  for _ in 0..8 {
    tab.click("Release a pinch from C")
    if becomes_true(15s, () => tab.is_visible("5 of 5 fed")) { return }
  }

  expect tab.is_visible("5 of 5 fed")
}
