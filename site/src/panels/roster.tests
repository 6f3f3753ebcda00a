import test_tabs { BrowserTab, css, role, wait }
import ../helpers { ledger, open_tank, pick, pixel_of, roster }
import ../rules/aquarium { Aquarium }
import ../rules/condition { Condition }
import ../rules/samples { adult, evening_of, full_aquarium, mixed_aquarium }
import ../rules/vector { Vector }

with test_tabs

test "the roster lists everyone, and the close-up shows whoever is picked" {
  tab = open_tank()
  expect roster(tab) == ["Opal", "Prism", "Wisp", "Pip", "Dot"]
  expect tab.texts(css(".resident .torn")) == ["9 torn"]
  expect tab.is_visible("66 mm adult") and tab.is_visible("All 64 paddles intact.")
  pick(tab, "Wisp")
  expect tab.is_visible("48 mm adult") and tab.is_visible("9 of 64 paddles torn, 3 nights to mend.")
}

test "the roster marks each gooseberry, and the close-up says what it is" {
  tab = open_tank(saved: mixed_aquarium(), is_still: true)
  expect tab.texts(css(".resident:has(.berry) .name")) == ["Nacre", "Lumen", "Mote", "Vela"]
  expect tab.count(role(:img, "gooseberry")) == 4 and tab.count(role(:img, "has eaten 0 of 6")) == 4
  pick(tab, "Mote")
  expect tab.is_visible("24 mm gooseberry")
}

test "a click on a jelly picks it, and a click on open water changes nothing" {
  tab = open_tank()
  for point in [Vector { x: 0.12, y: -0.24 }, Vector { x: 0.5, y: 0.6 }] {
    pixel = pixel_of(tab, point)
    tab.point_at(css("#tank"), pixel.x, pixel.y)
    tab.pointer_down()
    tab.pointer_up()
    expect tab.is_visible(role(:img, "Pip, magnified")) and tab.is_visible("24 mm hatchling")
  }
}

test "there's a dot for each speck of appetite, and a lit one for each that's been eaten" {
  set_time_limit(120s)
  tab = open_tank()
  expect tab.count(css(".meals i")) == 38 and tab.count(css(".meals .eaten")) == 0
  for _ in 0..3 {
    tab.click("Release a pinch from A")
    wait(8s)
  }

  expect ledger(tab)[1] > 0 and tab.count(css(".meals .eaten")) == ledger(tab)[1]
}

const laptops: List<(Int, Int)> = [
  (1041, 640), (1041, 716), (1041, 761), (1041, 791), (1280, 640), (1366, 768), (1920, 640),
  (1920, 716), (1920, 761),
]

fn expect_all_rows_shown(tab: BrowserTab, height: Int) {
  (rows, panel) = (tab.bounding_boxes(css(".resident")), tab.bounding_box(css(".residents .panel")))
  expect tab.bounding_box(css(".close-up")).y >= panel.y and panel.y + panel.height <= F64(height)
  expect rows.size == 12 and rows.all(row => row.height >= 20.0)
  expect rows[11].y + rows[11].height <= panel.y + panel.height
}

test "every jelly's row shows without scrolling, on any laptop and whoever is watched" {
  set_time_limit(120s)
  tab = open_tank(
    saved: each(full_aquarium(), Aquarium { ..mixed_aquarium(), day: 4 }),
    is_still: true,
  )
  for (width, height) in laptops {
    tab.resize(width, height)
    for name in ["Opal", "Wisp", "Halo"] {
      pick(tab, name)
      expect_all_rows_shown(tab, height)
    }
  }
}

test "every row still shows under the wordiest close-up, of a torn parent that has no room" {
  set_time_limit(120s)
  var parent = adult(:lobed, true)
  parent.paddles.tear(0, 0, 3)
  crowd = evening_of([parent] + List.filled(11, Condition { length: 12 }))
  tab = open_tank(saved: Aquarium { ..crowd, day: 4 }, is_still: true)
  expect tab.has_text(css(".tonight"), "no room") and tab.count(css(".hindrance, .lacks")) == 2
  for (width, height) in laptops + [(1041, 701), (1600, 761), (1600, 791)] {
    tab.resize(width, height)
    expect_all_rows_shown(tab, height)
  }
}
