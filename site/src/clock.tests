import test_tabs { BrowserTab, wait }
import ./helpers { open_tank, tank_in }
import ./rules/aquarium { Aquarium }

with test_tabs

// How far round the tank Opal has been carried, in radians.
fn travel(tab: BrowserTab) -> F64 {
  tank_in(tab).jellies[0].center.bearing() - Aquarium().tank.jellies[0].center.bearing()
}

test "a paused tank stays still, and a hurried one goes four times as fast" {
  tab = open_tank()
  tab.click("Pause")
  wait(3s)
  expect travel(tab) == 0.0
  tab.click("Real time")
  wait(2s)
  gentle = travel(tab)
  tab.click("Four times as fast")
  wait(2s)
  expect 3.0 < (travel(tab) - gentle) / gentle < 5.0
}

test "it opens paused for someone who has asked for less motion" {
  tab = open_tank(is_still: true)
  expect tab.attribute("Pause", "aria-pressed") == "true" and tab.is_visible("Paused")
}
