// Each deed is done once and stays done, whatever this window or another goes on to do.
import json
import random
import test_tabs { BrowserTab, open_blank_tab, wait }
import ./deeds { Deed, carry_out, expect_done }
import ./helpers { expect_untouched, ledger, open_tank, read_save, save_text, write_save }
import ./rules/samples { full_aquarium }

with test_tabs

fn open_fourth_day() -> BrowserTab { open_tank(saved: Aquarium { ..full_aquarium(), day: 4 }) }

test "whatever the keeper does is done once, however soon they leave" {
  set_time_limit(120s)
  deed = each(Deed.all)
  tab = open_fourth_day()
  carry_out(deed, tab)
  is_closed = each(true, false)
  if is_closed { tab.close() } else { tab.hide() }
  next = open_tank()
  expect_done(deed, next)
  next.set_frame_rate(1)
  wait(3s)
  expect_done(deed, next)
}

test "an inlet stays put when another window's routine save crosses with its own" {
  tab = open_tank()
  wait(4s)
  routine = save_text(tab)
  tab.type("Flow", "7")
  write_save(tab, routine)
  tab.reload()
  expect tab.value("Flow") == "7"
}

test "whatever the keeper does outlasts a save from a window that hadn't heard of it" {
  set_time_limit(120s)
  deed = each(Deed.all)
  tab = open_fourth_day()
  tab.set_frame_rate(1)

  // The other window has heard of an earlier deed, so only the last one sets the two apart.
  tab.type("Aim", "50")
  routine = save_text(tab)
  carry_out(deed, tab)
  wait(2100ms)
  write_save(tab, routine)
  expect_done(deed, tab)
  expect_done(deed, open_tank())
}

test "a window that missed what the keeper did doesn't save over it" {
  set_time_limit(120s)
  deed = each(Deed.all)
  behind = open_fourth_day()
  behind.set_frame_rate(1)
  other = open_blank_tab(browser: "elsewhere")
  other.set_frame_rate(1)
  write_save(other, save_text(behind))
  other.visit("/")
  carry_out(deed, other)
  other.hide()
  write_save(behind, save_text(other), is_heard: false)
  wait(15s)
  expect_done(deed, behind)
  behind.reload()
  expect_done(deed, behind)
}

// A paused window that hasn't heard that another has released so many pinches, and then fed Dot by
// hand.
fn open_behind(pinches: Int) -> BrowserTab {
  var ahead = Aquarium { ..full_aquarium(), day: 4 }, dice = random.new(1)
  for _ in 0..pinches { ahead.tank.feed(0, edit dice) }
  behind = open_tank(saved: ahead, is_still: true)
  expect ahead.tank.feed_by_hand(4, edit dice)
  ahead.deeds += 1
  write_save(behind, json.encode(ahead), is_heard: false)
  behind
}

test "a window that missed a feeding by hand can't give a second, or bring it back" {
  set_time_limit(120s)
  deed = each(Deed.by_hand, Deed.feed, Deed.aim, Deed.rehome, Deed.swap, Deed.decline)
  behind = open_behind(0)
  carry_out(deed, behind)
  expect behind.is_visible("Today's feeding by hand is used.")
  tank = read_save(behind).tank
  expect tank.food.is_hand_feeding_used
    and tank.food.released == (if deed == :feed { 60 } else { 30 })
  dot = tank.jellies.first_where(jelly => jelly.id == 4) else panic("Dot has gone")
  expect tank.food.floating[..30].all(speck => speck.position.distance_to(dot.center) <= 0.2)
}

test "a window that missed the eighth pinch going by hand can't release a ninth" {
  behind = open_behind(7)
  behind.click("Release a pinch from A")
  expect ledger(behind) == [240, 0, 0] and read_save(behind).tank.food.is_hand_feeding_used
}

test "a window that missed what the keeper did can still start over" {
  behind = open_tank(is_still: true)
  ahead = Aquarium { ..full_aquarium(), deeds: 5 }
  write_save(behind, json.encode(ahead), is_heard: false)
  carry_out(:start_over, behind)
  behind.reload()
  expect_untouched(behind)
}
