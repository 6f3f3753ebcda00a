import json
import test_tabs { css, open_blank_tab, wait }
import ./helpers { ledger, open_tank, pass_night }

with test_tabs

test "a reload keeps the inlets, the food, the day and the diary" {
  tab = open_tank()
  pass_night(tab)
  tab.type("Flow", "6")
  tab.click("Release a pinch from A")
  wait(10s)
  before = ledger(tab)
  tab.reload()
  expect tab.value("Flow") == "6" and ledger(tab) == before and before.sum() == 30
  expect tab.texts(css("#day")) == ["Day 2"] and tab.is_visible("65 mm adult")
  tab.click("Diary")
  expect tab.texts(css(".diary h3")) == ["Day 1"]
}

test "closing the page as the lights fade still ends the day" {
  tab = open_tank()
  tab.click("Lights out")
  wait(1s)
  tab.close()
  expect open_tank().texts(css("#day")) == ["Day 2"]
}

test "coming back after days away passes one night, once" {
  tab = open_tank(saved: Aquarium { ..Aquarium(), seen_at: Clock.now() - 72h })
  wait(1s)
  expect tab.has_text(css(".toast"), "Welcome back. A night has passed. 3 paddles mended.")
  tab.reload()
  wait(1s)
  expect tab.texts(css("#day")) == ["Day 2"] and tab.count(css(".toast")) == 0
}

test "a tab that's hidden for a while is paused, and after an hour a night passes" {
  tab = open_tank()
  tab.click("Release a pinch from A")
  wait(1s)
  tab.hide()
  before = ledger(tab)
  wait(50m)
  tab.show()
  expect ledger(tab) == before
  wait(1s)
  expect tab.texts(css("#day")) == ["Day 1"]
  tab.hide()
  wait(61m)
  tab.show()
  wait(1s)
  expect tab.texts(css("#day")) == ["Day 2"]
}

test "a keeper who's watching a paused tank isn't taken to be away by a second window" {
  set_time_limit(120s)
  first = open_tank(saved: Aquarium { ..Aquarium(), seen_at: Clock.now() - 59m }, is_still: true)
  first.set_frame_rate(1)
  wait(70s)
  second = open_tank(is_still: true)
  wait(1s)
  expect first.texts(css("#day")) == ["Day 1"] and second.texts(css("#day")) == ["Day 1"]
}

test "two tabs share one ration, and both turning the lights out is one night" {
  set_time_limit(120s)
  (first, second) = (open_tank(), open_tank())
  for _ in 0..2 {
    first.click("Release a pinch from A")
    second.click("Release a pinch from A")
    wait(4s)
  }

  expect ledger(first).sum() == 120 and ledger(second).sum() == 120
  first.click("Lights out")
  wait(500ms)
  second.click("Lights out")
  wait(8s)
  expect first.texts(css("#day")) == ["Day 2"] and second.texts(css("#day")) == ["Day 2"]
}

test "a saved tank whose food doesn't add up is refused, and the page says so" {
  tab = open_blank_tab()
  forged = json.encode(Aquarium()).replace(`"released":0`, `"released":30`)
  tab.store(:local, "aquarium", forged)
  tab.visit("/")
  expect tab.has_text(css(".toast"), "Your saved tank couldn't be read")
  expect tab.is_visible("8 of 8 pinches left")
}

test "the tank goes on when nothing can be saved" {
  tab = open_tank()
  tab.set_storage_full(true)
  tab.click("Release a pinch from A")
  wait(10s)
  expect ledger(tab).sum() == 30 and tab.texts(css("#day")) == ["Day 1"]
}

test "an open tank survives its save being spoiled" {
  tab = open_tank()
  pass_night(tab)
  tab.store(:local, "aquarium", "nonsense")
  wait(4s)
  tab.reload()
  expect tab.texts(css("#day")) == ["Day 2"]
}
