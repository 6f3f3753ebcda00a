import test_tabs { BrowserTab, css, role, wait }
import ./helpers { ledger, open_tank, pick }
import ./rules/aquarium { Aquarium }
import ./rules/condition { Condition }
import ./rules/inlet { Inlet }
import ./rules/names
import ./rules/samples { full_aquarium, gooseberry, mixed_aquarium }
import ./rules/vector { Vector }

with test_tabs

test "the page opens on a tank of five jellies, with no food in it" {
  tab = open_tank()
  expect tab.is_visible(role(:img, "A round tank with 5 comb jellies"))
  expect ledger(tab) == [0, 0, 0] and tab.is_visible("8 of 8 pinches left")
}

test "the three counts always add up to what was released" {
  set_time_limit(120s)
  tab = open_tank()
  tab.click("Release a pinch from A")
  expect ledger(tab) == [30, 0, 0]
  tab.click("Release a pinch from A")
  for _ in 0..12 {
    wait(5s)
    expect ledger(tab).sum() == 60
  }

  expect ledger(tab).all(count => count > 0)

  // The bar is shared out in the same way.
  whole = tab.bounding_box(css(".ledger-bar")).width
  parts = tab.bounding_boxes(css(".ledger-bar span"))
  expect parts.map(part => (60.0 * part.width / whole).round()) == ledger(tab).map(n => F64(n))
}

test "the day's food runs out after eight pinches" {
  tab = open_tank()
  for _ in 0..8 { tab.click("Release a pinch from A") }
  expect tab.is_disabled("No more until morning") and tab.is_visible("0 of 8 pinches left")
  expect ledger(tab).sum() == 240
}

test "the page fits a phone, with the tank and the food on its first screen" {
  tab = open_tank(saved: full_aquarium())
  tab.resize(360, 700)
  wait(1s)
  (tank, button) = (tab.bounding_box(css("#tank")), tab.bounding_box("Release a pinch from A"))
  expect not tab.overflows_horizontally(css("html"))
  expect tank.width > 320.0 and tank.width == tank.height and button.y + button.height < 700.0
}

test "every control is in view on a small laptop" {
  tab = open_tank()
  tab.resize(1280, 640)
  wait(1s)
  last = tab.bounding_box("Guide")
  expect last.y + last.height <= 640.0
  (toolbar, panel) = (tab.bounding_box(css(".toolbar")), tab.bounding_box(css(".controls")))
  expect toolbar.y + toolbar.height <= panel.y + panel.height
}

fn is_in_view(tab: BrowserTab, selector: Str, width: Int, height: Int) -> Bool {
  box = tab.bounding_box(css(selector))
  0.0 <= box.x
    and box.x + box.width <= F64(width)
    and 0.0 <= box.y
    and box.y + box.height <= F64(height)
}

test "at 1366 by 768, with a letter waiting, all twelve names, the forecast and Lights out show" {
  tab = open_tank(saved: Aquarium { ..mixed_aquarium(), day: 12 }, is_still: true)
  tab.resize(1366, 768)
  wait(1s)
  pick(tab, each("Opal", "Wisp", "Vela"))
  for shown in [
    ".masthead",
    ".waiting",
    ".close-up",
    ".roster li:last-child",
    ".feeding",
    ".forecast",
    "[aria-label=Today]",
    ".toolbar",
  ] {
    expect is_in_view(tab, shown, 1366, 768)
  }

  expect not tab.overflows_horizontally(css(".residents [role=tablist]"))
}

test "at 1366 by 768, a hungry jelly that fits the letter has all three offers in view" {
  tab = open_tank(saved: Aquarium { ..mixed_aquarium(), day: 4 }, is_still: true)
  tab.resize(1366, 768)
  wait(1s)
  expect tab.texts(css(".close-up button"))
    == ["Feed Opal by hand", "Offer Opal for the swap", "Find Opal a new home"]
  for shown in [".close-up", ".roster li:nth-child(12)", ".forecast", "[aria-label=Today]"] {
    expect is_in_view(tab, shown, 1366, 768)
  }
}

test "at 1366 by 768, the longest remark on a torn jelly leaves all twelve names in view" {
  tab = open_tank(saved: Aquarium { ..mixed_aquarium(), day: 4 }, is_still: true)
  tab.resize(1366, 768)
  pick(tab, "Wisp")
  expect tab.has_text(css(".tonight"), "Will shrink unless it eats, and is too torn")
  expect is_in_view(tab, ".roster li:nth-child(12)", 1366, 768)
}

test "at 800 by 390, the whole tank and the Aim slider are both in view" {
  tab = open_tank(is_still: true)
  tab.resize(800, 390)
  expect is_in_view(tab, "#tank", 800, 390) and is_in_view(tab, "[aria-label=Aim]", 800, 390)
}

test "in any short, wide window, the whole tank stays in view beside whichever control is in use" {
  set_time_limit(120s)
  tab = open_tank(saved: full_aquarium(), is_still: true)
  controls = [
    "[aria-label=Flow]",
    "[aria-label=Aim]",
    "[aria-label=Place]",
    ".paths input",
    ".roster li:last-child button",
  ]
  for (width, height) in [(568, 320), (800, 390), (932, 430), (1040, 715), (1200, 390)] {
    tab.resize(width, height)
    for control in controls {
      tab.focus(css(control))
      expect is_in_view(tab, control, width, height) and is_in_view(tab, "#tank", width, height)
    }

    expect tab.bounding_box(css("#tank")).height > 0.8 * F64(height)
    expect not tab.overflows_horizontally(css("html"))
  }
}

test "the controls stay put and in view when the forecast names all twelve" {
  set_time_limit(120s)
  var tank = Tank([Inlet { place: 60, aim: 70, flow: 10 }; 3])
  condition = each(Condition { length: 72 }, gooseberry(30))
  while tank.has_room() { tank.add(condition, Vector { y: 1.0 }, 3.1) }
  tab = open_tank(saved: Aquarium { tank }, is_still: true)
  height = each(640, 761, 791)
  tab.resize(each(1041, 1280), height)
  before = tab.bounding_box("Lights out")
  wait(1s)
  expect tab.texts(css(".knocked"))
    == ["{names.listed(List.filled_by(12, id => id))} would be knocked."]
  last = tab.bounding_box("Guide")
  expect tab.bounding_box("Lights out") == before and last.y + last.height <= F64(height)
  (toolbar, panel) = (tab.bounding_box(css(".toolbar")), tab.bounding_box(css(".controls")))
  expect toolbar.y + toolbar.height <= panel.y + panel.height
}

test "random use of a full tank breaks nothing" {
  set_time_limit(120s)
  tab = open_tank(saved: each(full_aquarium(), Aquarium { ..mixed_aquarium(), day: 4 }))
  tab.run_random_steps(60)
  expect ledger(tab).sum() % 30 == 0
}

test "the guide says what the circle is, and what a night away does" {
  tab = open_tank(is_still: true)
  tab.click("Guide")
  expect tab.has_text(css(".guide"), "A jelly touches things as that circle")
  expect tab.has_text(css(".guide"), "Any other only mends, and keeps its length and its run")
}

test "the guide explains swaps and gooseberries" {
  tab = open_tank(is_still: true)
  tab.click("Guide")
  expect tab.has_text(css(".guide"), "From day 4, other aquariums write to offer a swap")
  expect tab.has_text(css(".guide"), "They float up toward the drain")
}

test "the guide explains feeding by hand" {
  tab = open_tank(is_still: true)
  tab.click("Guide")
  expect tab.has_text(css(".guide"), "Once a day, a close-up lets you leave a pinch just ahead")
  expect tab.has_text(css(".guide"), "It's one of the day's 8")
}
