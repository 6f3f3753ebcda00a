// Ways to open, use and read the page, for the tests of every part of it.
import json
import test_tabs { BrowserTab, TestColor, becomes_true, css, open_blank_tab, role, wait }
import ./paint/scene
import ./rules/aquarium { Aquarium }
import ./rules/paddles { Stroke }
import ./rules/samples { lengths }
import ./rules/tank { Tank }
import ./rules/vector { Vector }

// Opens the page at a low frame rate, so that a test can wait for minutes.
pub fn open_tank(
  saved: Aquarium? = none,
  has_touch: Bool = false,
  is_still: Bool = false,
) -> BrowserTab {
  tab = open_blank_tab()
  if has_touch { tab.add_touch_screen() }
  tab.set_reduced_motion(is_still)
  tab.resize(1280, 800)
  tab.set_frame_rate(4)
  if saved is some(aquarium) { write_save(tab, json.encode(aquarium)) }
  tab.visit("/")
  tab
}

// The specks that are floating, eaten and filtered.
pub fn ledger(tab: BrowserTab) -> List<Int> {
  tab.texts(css(".ledger dd")).map(text => text.to_int() else panic("a count isn't a number"))
}

pub fn roster(tab: BrowserTab) -> List<Text> { tab.texts(css(".resident .name")) }

pub fn watched_name(tab: BrowserTab) -> Text { tab.texts(css(".close-up h3")).join(" ") }

// The chosen inlet's flow, aim and place, in words.
pub fn readings(tab: BrowserTab) -> List<Text> { tab.texts(css(".reading")) }

// Where a point of the tank is on the canvas.
pub fn pixel_of(tab: BrowserTab, point: Vector) -> Vector {
  half = tab.bounding_box(css("#tank")).width / 2.0
  Vector { x: half, y: half } + point * (half / scene.extent)
}

// Water and flesh are both bluish gray, with red the least and blue the most, and not far apart.
pub fn is_rainbow(color: TestColor) -> Bool {
  color.r > color.g + 10 or color.g > color.b + 10 or color.b > color.r + 120
}

// The tank with every jelly in the middle of one stroke, as a saved one may be.
pub fn posed(tank: Tank, stroke: Stroke) -> Tank {
  edited = json.decode<Tank>(json.encode(tank).replace(`"ahead"`, json.encode(stroke)))
  expect edited.jellies.all(jelly => jelly.stroke == stroke)
  edited
}

pub fn save_text(tab: BrowserTab) -> Text? { tab.stored(:local, "aquarium") }

// What another window would open now. This doesn't make the tab save, which could mask a loss.
pub fn read_save(tab: BrowserTab) -> Aquarium { json.decode<Aquarium>(save_text(tab) else "") }

// Saves as another window would. A tab doesn't always hear of that.
pub fn write_save(tab: BrowserTab, text: Str?, is_heard: Bool = true) {
  tab.store(:local, "aquarium", text, is_heard: is_heard)
}

// The tank just as the tab has it, since hiding the tab makes it save.
pub fn tank_in(tab: BrowserTab) -> Tank {
  tab.hide()
  saved = read_save(tab)
  tab.show()
  saved.tank
}

pub fn pass_night(tab: BrowserTab) {
  tab.click("Lights out")
  wait(6s)
}

pub fn pick(tab: BrowserTab, name: Str) { tab.click(css(".resident .name", text: name)) }

// Each of these two gives up the jelly that's being watched, and says yes when it's asked.
pub fn rehome(tab: BrowserTab, name: Str) {
  tab.click("Find {name} a new home")
  tab.click("Send {name}")
}

pub fn swap(tab: BrowserTab, name: Str) {
  tab.click("Offer {name} for the swap")
  tab.click("Swap {name}")
}

pub fn ask_for_new_tank(tab: BrowserTab) {
  tab.click("Guide")
  tab.click("Start a new tank")
}

pub fn start_over(tab: BrowserTab) {
  ask_for_new_tank(tab)
  tab.click("Start over")
}

pub fn open_letters(tab: BrowserTab) { tab.click(css(".residents [role=tab]:nth-child(2)")) }

// Sets the aim and flow of A, B and C in turn, which leaves C chosen.
pub fn set_inlets(tab: BrowserTab, settings: [(Int, Int)]) {
  for i, (aim, flow) in settings {
    tab.click(role(:tab, ["A", "B", "C"][i]))
    tab.type("Aim", "{aim}")
    tab.type("Flow", "{flow}")
  }
}

// It's a new tank that no night has touched.
pub fn expect_untouched(tab: BrowserTab) {
  expect tab.texts(css("#day")) == ["Day 1"] and tab.count(css(".toast")) == 0
  expect lengths(tank_in(tab)) == [66, 57, 48, 24, 18]
  tab.click("Diary")
  expect tab.has_text(css(".residents"), "Nothing yet.")
}

// Releases a pinch from C every 15 seconds, until all five are full.
pub fn feed_everyone(tab: BrowserTab) {
  for _ in 0..8 {
    tab.click("Release a pinch from C")
    if becomes_true(15s, () => tab.is_visible("5 of 5 fed")) { return }
  }

  expect tab.is_visible("5 of 5 fed")
}
