import json
import test_tabs { BrowserTab, wait }
import ./helpers { open_tank }
import ./rules/aquarium { Aquarium }

with test_tabs

// How far round the tank Opal has been carried, in radians. Hiding the tab makes it save.
fn travel(tab: BrowserTab) -> F64 {
  tab.hide()
  saved = json.decode<Aquarium>(tab.stored(:local, "aquarium") else "")
  tab.show()
  saved.tank.jellies[0].center.bearing() - Aquarium().tank.jellies[0].center.bearing()
}

test "a paused tank stays still, and a hurried one goes four times as fast" {
  tab = open_tank()
  tab.click("Pause")
  wait(3s)
  expect travel(tab) == 0.0
  tab.click("Real time")
  wait(2s)
  gentle = travel(tab)
  tab.click("Four times as fast")
  wait(2s)
  expect 3.0 < (travel(tab) - gentle) / gentle < 5.0
}

test "it opens paused for someone who has asked for less motion" {
  tab = open_tank(is_still: true)
  expect tab.attribute("Pause", "aria-pressed") == "true" and tab.is_visible("Paused")
}
