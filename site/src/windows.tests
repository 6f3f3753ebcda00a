// Whatever happens in one window, it takes back no meal or tear that another has seen.
import json
import random
import test_tabs { BrowserTab, becomes_true, css, wait }
import ./deeds { Deed, carry_out }
import ./helpers {
  ledger, open_tank, pass_night, read_save, roster, set_inlets, tank_in, write_save,
}
import ./rules/aquarium { Aquarium }
import ./rules/condition { Condition }
import ./rules/samples { full_aquarium }
import ./rules/vector { Vector }

with test_tabs

test "a pause by the key shows in another window too, though there has only been drifting" {
  set_time_limit(120s)
  (first, second) = (open_tank(is_still: true), open_tank(is_still: true))
  first.press("p")
  wait(1s)
  first.press("p")
  paused = read_save(first).tank
  expect paused != Aquarium().tank and tank_in(second) == paused and tank_in(first) == paused
}

test "closing a second window doesn't mend a tear" {
  set_time_limit(120s)
  (first, second) = (open_tank(is_still: true), open_tank(is_still: true))
  set_inlets(first, [(70, 10); 3])
  first.click("Real time")
  tears = css(".roster li:first-child .torn")
  expect becomes_true(20s, () => first.count(tears) == 1)
  first.click("Pause")
  second.close()
  expect first.texts(tears) == ["4 torn"]
  first.reload()
  expect first.texts(tears) == ["4 torn"]
}

fn meals_of_opal(tab: BrowserTab) -> Text? {
  tab.attribute(css(".roster li:first-child .meals"), "aria-label")
}

// Two paused windows, of which the first has run until Opal was full. Both show its meals.
fn open_two_and_fill_opal() -> (BrowserTab, BrowserTab) {
  (first, second) = (open_tank(is_still: true), open_tank(is_still: true))
  for button in ["Feed Opal by hand", "Real time"] { first.click(button) }
  expect becomes_true(20s, () => meals_of_opal(first) == "has eaten 10 of 10")
  first.click("Pause")
  for tab in [first, second] { tab.set_frame_rate(1) }
  wait(1s)
  expect meals_of_opal(second) == "has eaten 10 of 10" and ledger(second) == ledger(first)
  (first, second)
}

fn expect_opal_to_spawn(watching: BrowserTab, turning_lights_out: BrowserTab) {
  expect meals_of_opal(watching) == "has eaten 10 of 10"
  pass_night(turning_lights_out)
  expect watching.is_visible("69 mm adult") and roster(watching).has("Iris")
}

test "closing or hiding a second window takes back no meal" {
  set_time_limit(120s)
  is_closed = each(true, false)
  (first, second) = open_two_and_fill_opal()
  if is_closed { second.close() } else { second.hide() }
  expect_opal_to_spawn(first, first)
}

test "reloading a second window, or releasing a pinch there, takes back no meal" {
  set_time_limit(120s)
  is_reloaded = each(true, false)
  (first, second) = open_two_and_fill_opal()
  if is_reloaded { second.reload() } else { second.click("Release a pinch from A") }
  expect_opal_to_spawn(first, second)
}

test "a second window that's left alone for minutes takes back no meal" {
  set_time_limit(120s)
  (first, second) = open_two_and_fill_opal()
  wait(2m)
  expect_opal_to_spawn(first, second)
}

// The fourth day of a full tank, a moment before Prism eats. Feeding by hand is still on offer.
fn about_to_eat() -> Aquarium {
  var verge = Aquarium { ..full_aquarium(), day: 4 }, dice = random.new(1)
  expect verge.tank.feed_by_hand(1, edit dice)
  used = `"is_hand_feeding_used":`
  json.decode<Aquarium>(json.encode(verge).replace("{used}true", "{used}false"))
}

// The same day, a moment before the last jelly is knocked.
fn about_to_tear() -> Aquarium {
  var verge = Aquarium { ..full_aquarium(), day: 4 }
  expect verge.tank.rehome(11)
  verge.tank.add(Condition { length: 50 }, Vector { y: 1.0 }, 3.1)
  verge
}

// The meals that a window shows, and the torn jellies besides Wisp. A night moves meals to the
// diary.
fn meals_and_tears(tab: BrowserTab) -> Int {
  diary = read_save(tab).diary
  ledger(tab)[1] + diary.sum(entry => entry.eaten) + tab.count(css(".resident .torn")) - 1
}

test "two running windows come to the same meals, and neither count ever falls" {
  set_time_limit(120s)
  tabs = [open_tank(saved: about_to_eat(), is_still: true), open_tank(is_still: true)]
  tabs[0].click("Real time")
  tabs[1].click("Four times as fast")
  var eaten = 0
  for _ in 0..6 {
    wait(250ms)
    expect ledger(tabs[0])[1] == ledger(tabs[1])[1] >= eaten
    eaten = ledger(tabs[0])[1]
  }

  expect eaten >= 10
}

test "whatever is done in a paused window, a running one keeps what has only just happened" {
  set_time_limit(120s)
  deed = each(Deed.all.filter(deed => deed != :start_over))
  verge = if deed == :feed and each(false, true) { about_to_tear() } else { about_to_eat() }
  running = open_tank(saved: verge, is_still: true)
  paused = open_tank(is_still: true)
  paused.set_frame_rate(1)
  running.click("Real time")
  wait(500ms)
  before = meals_and_tears(running)
  expect before > 0
  carry_out(deed, paused)
  expect meals_and_tears(running) >= before and meals_and_tears(paused) >= before
}

// A paused window that hasn't heard of the one step that another has taken from `verge`.
fn open_a_step_behind(verge: Aquarium, is_hidden: Bool = false) -> BrowserTab {
  var ahead = Aquarium { ..verge, seen_at: Clock.now() }, dice = random.new(1)
  behind = open_tank(saved: ahead, is_still: true)
  behind.set_frame_rate(1)
  if is_hidden { behind.hide() }
  ahead.tank.advance(edit dice)
  write_save(behind, json.encode(ahead), is_heard: false)
  behind
}

fn expect_step_kept(tab: BrowserTab, day: Int) {
  tab.reload()
  expect meals_and_tears(tab) > 0 and tab.texts(css("#day")) == ["Day {day}"]
}

test "a window that missed a meal or a tear doesn't take it back when an inlet is set" {
  set_time_limit(120s)
  is_meal = each(true, false)
  behind = open_a_step_behind(if is_meal { about_to_eat() } else { about_to_tear() })
  carry_out(:aim, behind)
  expect_step_kept(behind, 4)
}

test "a window that missed a meal doesn't take it back when it's hidden" {
  set_time_limit(120s)
  behind = open_a_step_behind(about_to_eat())
  behind.hide()
  expect_step_kept(behind, 4)
}

test "a window that missed a meal doesn't take it back at lights out" {
  set_time_limit(120s)
  behind = open_a_step_behind(about_to_eat())
  pass_night(behind)
  expect_step_kept(behind, 5)
}

test "a window that missed a meal doesn't take it back after a night away" {
  set_time_limit(120s)
  behind = open_a_step_behind(about_to_eat(), is_hidden: true)
  wait(61m)
  behind.show()
  wait(2s)
  expect_step_kept(behind, 5)
}
