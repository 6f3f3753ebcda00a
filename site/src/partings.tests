import json
import test_tabs { BrowserTab, css, role, wait }
import ./helpers {
  ask_for_new_tank, open_letters, open_tank, pass_night, pick, read_save, rehome, roster,
  start_over, swap, tank_in, watched_name, write_save,
}
import ./rules/aquarium { Aquarium, first_inlets }
import ./rules/condition { Condition }
import ./rules/samples { full_aquarium }
import ./rules/tank { Tank }
import ./rules/vector { Vector }

with test_tabs

test "a full tank can send the watched jelly away, if the keeper is sure" {
  tab = open_tank(saved: full_aquarium())
  pick(tab, "Prism")
  tab.click("Find Prism a new home")
  tab.press("escape")
  expect tab.is_visible("Jellies, 12 of 12")
  rehome(tab, "Prism")
  expect tab.is_visible("Jellies, 11 of 12") and tab.is_visible("Prism has gone to a new home.")
  expect roster(tab)[..2] == ["Opal", "Wisp"]
  expect watched_name(tab) == "Opal"
  expect tab.texts(css(".close-up button")) == ["Feed Opal by hand"]
}

test "if two windows ask to rehome the same jelly, only the first yes counts" {
  set_time_limit(120s)
  (first, second) = (open_tank(saved: full_aquarium(), is_still: true), open_tank(is_still: true))
  for tab in [first, second] {
    pick(tab, "Pip")
    tab.click("Find Pip a new home")
  }

  for tab in [second, first] { tab.click("Send Pip") }
  expect roster(first).size == 11 and roster(second) == roster(first)
  expect second.is_visible("Pip has gone to a new home.") and first.count(css(".toast")) == 0
}

test "starting over asks first, and then forgets everything" {
  tab = open_tank()
  tab.type("Flow", "5")
  pass_night(tab)
  ask_for_new_tank(tab)
  tab.click("Cancel")
  expect tab.texts(css("#day")) == ["Day 2"]
  start_over(tab)
  tab.reload()
  expect tab.texts(css("#day")) == ["Day 1"] and tab.value("Flow") == "4"
}

test "starting over turns the close-up to Opal, and keeps the pace, the chosen inlet and the paths" {
  tab = open_tank(is_still: true)
  for button in [role(:tab, "B"), "Show paths"] { tab.click(button) }
  pick(tab, "Dot")
  start_over(tab)
  expect watched_name(tab) == "Opal" and tab.is_visible("Paused")
  expect tab.is_visible("Release a pinch from B") and tab.is_checked("Show paths")
}

test "starting over at dusk doesn't put the new tank through a night" {
  tab = open_tank()
  tab.click("Lights out")
  start_over(tab)
  wait(6s)
  expect tab.texts(css("#day")) == ["Day 1"] and tab.is_enabled("Lights out")
  tab.reload()
  expect tab.texts(css("#day")) == ["Day 1"]
}

test "on day 4, Opal can be swapped for a gooseberry, if the keeper is sure" {
  set_time_limit(120s)
  tab = open_tank(is_still: true)
  for _ in 0..3 { pass_night(tab) }
  pick(tab, "Prism")
  expect tab.is_visible("The letter wants 60 mm or more.")
    and tab.texts(css(".close-up button")) == ["Feed Prism by hand"]
  pick(tab, "Opal")
  before = tank_in(tab)
  tab.click("Offer Opal for the swap")
  expect tab.is_visible("They send a whole 24 mm gooseberry. Opal won't come back.")
  tab.click("Cancel")
  expect tank_in(tab) == before and tab.count(css(".waiting")) == 1
  swap(tab, "Opal")
  expect tab.is_visible("Opal has gone to Saltmarsh Aquarium, and Iris has come.")
  expect watched_name(tab) == "Iris" and tab.is_visible("24 mm gooseberry")
  for _ in 0..2 {
    expect roster(tab) == ["Prism", "Wisp", "Pip", "Dot", "Iris"]
      and tab.is_visible(role(:img, "has eaten 0 of 6"))
    expect tab.count(css(".lacks, .waiting")) == 0
    open_letters(tab)
    expect tab.is_visible("1 swap made") and tab.count(css(".letter")) == 0
    tab.reload()
  }

  pass_night(tab)
  pick(tab, "Iris")
  expect tab.is_visible("23 mm gooseberry") and tab.is_visible("The letter wants a lobed jelly.")
  open_letters(tab)
  expect tab.is_visible("Tidepool School") and tab.is_visible("Nobody yet")
  tab.click("Diary")
  expect tab.texts(css(".diary h3"))[0] == "Day 4"
  expect tab.texts(css(".diary p"))[0].starts_with("Opal left and Iris came. ")
}

test "a swap turns only its own window's close-up, and each window keeps its choice of inlet" {
  set_time_limit(120s)
  first = open_tank(saved: Aquarium { ..Aquarium(), day: 4 }, is_still: true)
  second = open_tank(is_still: true)
  pick(first, "Dot")
  first.click(role(:tab, "C"))
  swap(second, "Opal")
  expect roster(first) == ["Prism", "Wisp", "Pip", "Dot", "Iris"]
  expect watched_name(first) == "Dot" and first.is_visible("Release a pinch from C")
  expect watched_name(second) == "Iris" and second.is_visible("Release a pinch from A")
}

// A full tank in which Opal, Iris and Glim fit the letter that's waiting.
fn open_with_letter() -> BrowserTab {
  open_tank(saved: Aquarium { ..full_aquarium(), day: 4 }, is_still: true)
}

test "a full tank can swap too, from the letter itself, and the forecast takes in the newcomer" {
  tab = open_with_letter()
  wait(1s)
  expect tab.texts(css(".forecast dd"))[2] == "none in the tank"
  open_letters(tab)
  expect tab.texts(css(".letter button")) == ["Offer Opal", "Offer Iris", "Offer Glim", "Decline"]
  for button in ["Offer Iris", "Swap Iris", "Jellies, 12 of 12"] { tab.click(button) }
  expect not roster(tab).has("Iris") and roster(tab)[11] == "Sheen"
  wait(1s)
  expect tab.texts(css(".forecast dd"))[2] != "none in the tank"
}

test "a jelly that's knocked while its swap is being asked about stays, and the letter still waits" {
  set_time_limit(120s)
  var tank = Tank([first_inlets[0].with_flow(0); 3])
  tank.add(Condition { length: 72 }, Vector { y: 0.78 }, 3.1)
  tab = open_tank(saved: Aquarium { tank, day: 4 })
  tab.click("Offer Opal for the swap")
  wait(4s)
  tab.click("Swap Opal")
  expect tab.has_text(
    css(".toast"),
    "Nothing was swapped. Opal no longer fits. The letter wants no torn paddle.",
  )
  expect roster(tab) == ["Opal"] and tab.count(css(".waiting")) == 1
}

test "if two windows ask about different jellies, only the first yes counts" {
  set_time_limit(120s)
  first = open_with_letter()
  second = open_tank(is_still: true)
  first.click("Offer Opal for the swap")
  pick(second, "Iris")
  second.click("Offer Iris for the swap")
  first.click("Swap Opal")
  wait(3s)
  second.click("Swap Iris")
  expect second.has_text(css(".toast"), "Nothing was swapped. That letter is no longer waiting.")
  expect roster(first) == roster(second)
    and roster(first).has("Iris")
    and not roster(first).has("Opal")
  expect tank_in(first) == tank_in(second)
}

test "a window that missed the first yes doesn't take the letter up again" {
  set_time_limit(120s)
  behind = open_with_letter()
  behind.click("Offer Opal for the swap")
  var ahead = read_save(behind)
  _ = ahead.swap(ahead.offer() else panic("no letter is waiting"), 5)
  ahead.deeds += 1
  write_save(behind, json.encode(ahead), is_heard: false)
  behind.click("Swap Opal")
  expect behind.has_text(css(".toast"), "That letter is no longer waiting.")
  expect tank_in(behind) == ahead.tank and roster(behind)[0] == "Opal"
}

test "a yes for a jelly that another window has rehomed does nothing, and says why" {
  first = open_with_letter()
  second = open_tank(is_still: true)
  first.click("Offer Opal for the swap")
  rehome(second, "Opal")
  first.click("Swap Opal")
  expect first.has_text(css(".toast"), "Nothing was swapped. Opal is no longer in the tank.")
  expect roster(first).size == 11 and first.count(css(".waiting")) == 1
}
