// Lights out, and the night that passes while the keeper is away.
import json
import test_tabs { BrowserTab, becomes_true, css, wait }
import ./helpers {
  ask_for_new_tank, expect_untouched, ledger, open_tank, pass_night, pick, swap, tank_in,
  write_save,
}
import ./rules/aquarium { Aquarium, first_inlets }
import ./rules/condition { Condition }
import ./rules/samples { lengths }
import ./rules/tank { Tank }
import ./rules/vector { Vector }

with test_tabs

test "a 36 mm adult that shrinks is a hatchling again, and comes of age a second time" {
  set_time_limit(120s)
  var tank = Tank(first_inlets)
  tank.add(Condition { length: 36 }, Vector {}, 0.0)
  tab = open_tank(saved: Aquarium { tank }, is_still: true)
  pass_night(tab)
  expect tab.is_visible("35 mm hatchling")
  expect tab.is_visible("Good morning. Opal went hungry and shrank.")
  for button in ["Feed Opal by hand", "Real time"] { tab.click(button) }
  expect becomes_true(20s, () => tab.is_visible("Will grow 6 mm tonight."))
  pass_night(tab)
  expect tab.is_visible("41 mm adult") and tab.is_visible("Good morning. Opal came of age.")
}

test "a swap while the lights fade counts for the day that's ending, and the night still passes" {
  tab = open_tank(saved: Aquarium { ..Aquarium(), day: 4 }, is_still: true)
  tab.click("Lights out")
  wait(500ms)
  swap(tab, "Opal")
  wait(5s)
  expect tab.texts(css("#day")) == ["Day 5"] and tab.count(css(".waiting")) == 1
  tab.click("Diary")
  expect tab.texts(css(".diary h3")) == ["Day 4"]
  expect tab.texts(css(".diary p")) == [
    "Opal left and Iris came. 3 paddles mended. Prism, Wisp, Pip, Dot and Iris went hungry and shrank.",
  ]
}

test "closing the page as the lights fade still ends the day" {
  tab = open_tank()
  tab.click("Lights out")
  wait(1s)
  tab.close()
  expect open_tank().texts(css("#day")) == ["Day 2"]
}

test "two tabs share one ration, and both turning the lights out is one night" {
  set_time_limit(120s)
  (first, second) = (open_tank(), open_tank())
  for _ in 0..2 {
    first.click("Release a pinch from A")
    second.click("Release a pinch from A")
    wait(4s)
  }

  expect ledger(first).sum() == 120 and ledger(second).sum() == 120
  first.click("Lights out")
  wait(500ms)
  second.click("Lights out")
  wait(8s)
  expect first.texts(css("#day")) == ["Day 2"] and second.texts(css("#day")) == ["Day 2"]
}

test "only the window where the lights were turned out goes dark, and has the morning's news" {
  set_time_limit(120s)
  (first, second) = (open_tank(is_still: true), open_tank(is_still: true))
  first.click("Lights out")
  wait(1s)
  expect second.is_enabled("Lights out")
  second.click("Release a pinch from A")
  wait(5s)
  expect first.has_text(css(".toast"), "Good morning.") and second.count(css(".toast")) == 0
  for tab in [first, second] {
    tab.click("Diary")
    expect tab.texts(css("#day")) == ["Day 2"] and tab.texts(css(".diary h3")) == ["Day 1"]
    expect tab.texts(css(".diary small")) == ["0 eaten, 30 filtered"]
  }
}

test "a tank that's started while the lights fade in another window keeps its first day" {
  set_time_limit(120s)
  is_first_closed = each(false, true)
  (first, second) = (open_tank(is_still: true), open_tank(is_still: true))
  for tab in [first, second] { tab.set_frame_rate(1) }
  ask_for_new_tank(second)
  first.click("Lights out")
  wait(1s)
  second.click("Start over")
  if is_first_closed { first.close() }
  wait(10s)
  if not is_first_closed { expect_untouched(first) }
  expect_untouched(second)
  pass_night(second)
  expect second.texts(css("#day")) == ["Day 2"] and lengths(tank_in(second)) == [65, 56, 47, 23, 17]
}

// Turns the lights out, and has another window save a change while they fade, which this one may or
// may not hear of. Returns this window, and what the other saved.
fn saved_at_dusk(is_heard: Bool, change: fn(edit Aquarium)) -> (BrowserTab, Aquarium) {
  var other = Aquarium { ..Aquarium(), day: if is_heard { 1 } else { 4 } }
  tab = open_tank(saved: other, is_still: true)
  tab.set_frame_rate(1)
  tab.click("Lights out")
  change(edit other)
  other.deeds += 1
  write_save(tab, json.encode(other), is_heard: is_heard)
  (tab, other)
}

// A night that's called off has no more dark, and no news.
fn expect_morning(tab: BrowserTab, wanted: Aquarium, is_called_off: Bool = false) {
  wait(2100ms)
  expect tab.is_visible("The night passes…") == not is_called_off
  wait(3s)
  expect tab.texts(css("#day")) == ["Day {wanted.day}"] and tank_in(tab) == wanted.tank
  expect tab.count(css(".toast")) == (if is_called_off { 0 } else { 1 })
}

test "if another window sets an inlet while the lights fade, the night still passes" {
  set_time_limit(120s)
  (tab, saved) = saved_at_dusk(each(true, false), other => other.tank.inlets[0].flow = 7)
  var morning = saved
  morning.pass_night()
  expect_morning(tab, morning)
}

test "if another window ends the day while the lights fade, no second night passes" {
  set_time_limit(120s)
  (tab, saved) = saved_at_dusk(each(true, false), other => other.pass_night())
  expect_morning(tab, saved)
}

test "if another window starts over while the lights fade, the night is called off" {
  set_time_limit(120s)
  (tab, saved) = saved_at_dusk(each(true, false), other => other.tank_number += 1)
  expect_morning(tab, saved, is_called_off: true)
}

test "coming back after days away passes one night, once" {
  tab = open_tank(saved: Aquarium { ..Aquarium(), seen_at: Clock.now() - 72h })
  wait(1s)
  expect tab.has_text(css(".toast"), "Welcome back. A night has passed. 3 paddles mended.")
  tab.reload()
  wait(1s)
  expect tab.texts(css("#day")) == ["Day 2"] and tab.count(css(".toast")) == 0
}

test "a tab that's hidden for a while is paused, and after an hour a night passes" {
  tab = open_tank()
  tab.click("Release a pinch from A")
  wait(1s)
  tab.hide()
  before = ledger(tab)
  wait(50m)
  tab.show()
  expect ledger(tab) == before
  wait(1s)
  expect tab.texts(css("#day")) == ["Day 1"]
  tab.hide()
  wait(61m)
  tab.show()
  wait(1s)
  expect tab.texts(css("#day")) == ["Day 2"]
}

test "releasing one pinch and leaving for an hour shrinks nobody" {
  tab = open_tank(is_still: true)
  wait(1s)
  tab.click("Release a pinch from A")
  tab.hide()
  wait(61m)
  tab.show()
  wait(1s)
  expect tab.texts(css("#day")) == ["Day 2"] and ledger(tab) == [0, 0, 0]
  for (name, length) in [("Opal", 66), ("Prism", 57), ("Wisp", 48), ("Pip", 24), ("Dot", 18)] {
    pick(tab, name)
    expect tab.has_text(css(".close-up hgroup"), "{length} mm")
  }

  tab.click("Diary")
  expect tab.texts(css(".diary small")) == ["0 eaten, 30 filtered"]
  expect tab.texts(css(".diary p")) == ["3 paddles mended."]
}

test "a keeper who's watching a paused tank isn't taken to be away by a second window" {
  set_time_limit(120s)
  first = open_tank(saved: Aquarium { ..Aquarium(), seen_at: Clock.now() - 59m }, is_still: true)
  first.set_frame_rate(1)
  wait(70s)
  second = open_tank(is_still: true)
  wait(1s)
  expect first.texts(css("#day")) == ["Day 1"] and second.texts(css("#day")) == ["Day 1"]
}
