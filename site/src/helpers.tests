import test_tabs { BrowserTab, css, open_blank_tab }
import ./paint/scene
import ./rules/vector { Vector }

// Opens the page at a low frame rate, so that a test can wait for minutes.
pub fn open_tank(has_touch: Bool = false) -> BrowserTab {
  tab = open_blank_tab()
  if has_touch { tab.add_touch_screen() }
  tab.resize(1280, 800)
  tab.set_frame_rate(4)
  tab.visit("/")
  tab
}

// The specks that are floating, eaten and filtered.
pub fn ledger(tab: BrowserTab) -> List<Int> {
  tab.texts(css(".ledger dd")).map(text => text.to_int() else panic("a count isn't a number"))
}

// Where a point of the tank is on the canvas.
pub fn pixel_of(tab: BrowserTab, point: Vector) -> Vector {
  half = tab.bounding_box(css("#tank")).width / 2.0
  Vector { x: half, y: half } + point * (half / scene.extent)
}
