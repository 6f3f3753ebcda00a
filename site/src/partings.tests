import test_tabs { css, wait }
import ./helpers { full_aquarium, open_tank, pass_night }

with test_tabs

test "a full tank can send the watched jelly away, if the keeper is sure" {
  tab = open_tank(saved: full_aquarium())
  tab.click(css(".resident .name", text: "Prism"))
  tab.click("Find Prism a new home")
  tab.press("escape")
  expect tab.is_visible("Jellies, 12 of 12")
  tab.click("Find Prism a new home")
  tab.click("Send Prism")
  expect tab.is_visible("Jellies, 11 of 12") and tab.is_visible("Prism has gone to a new home.")
  expect tab.texts(css(".resident .name"))[..2] == ["Opal", "Wisp"]
  expect tab.texts(css(".close-up h3")) == ["Opal"] and tab.count(css(".close-up button")) == 0
}

test "starting over asks first, and then forgets everything" {
  tab = open_tank()
  tab.type("Flow", "5")
  pass_night(tab)
  tab.click("Guide")
  tab.click("Start a new tank")
  tab.click("Cancel")
  expect tab.texts(css("#day")) == ["Day 2"]
  tab.click("Guide")
  tab.click("Start a new tank")
  tab.click("Start over")
  tab.reload()
  expect tab.texts(css("#day")) == ["Day 1"] and tab.value("Flow") == "4"
}

test "starting over at dusk doesn't put the new tank through a night" {
  tab = open_tank()
  tab.click("Lights out")
  tab.click("Guide")
  tab.click("Start a new tank")
  tab.click("Start over")
  wait(6s)
  expect tab.texts(css("#day")) == ["Day 1"] and tab.is_enabled("Lights out")
  tab.reload()
  expect tab.texts(css("#day")) == ["Day 1"]
}
