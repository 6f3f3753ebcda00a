import test_tabs { css, role, wait }
import ../helpers { feed_everyone, ledger, open_tank, pass_night }

with test_tabs

test "after a good day, the morning brings growth, a hatchling and a new ration" {
  set_time_limit(120s)
  tab = open_tank()
  expect tab.is_visible("0 of 5 fed")
  feed_everyone(tab)
  expect tab.is_visible("Will grow 3 mm tonight, and is ready to spawn.")
  released = ledger(tab).sum()
  pass_night(tab)
  news = "Iris hatched. Opal, Prism, Pip and Dot grew. 3 paddles mended."
  expect tab.has_text(css(".toast"), news)
  expect tab.texts(css("#day")) == ["Day 2"] and tab.is_visible("0 of 6 fed")
  expect tab.is_visible("69 mm adult") and tab.texts(css(".resident .torn")) == ["6 torn"]
  expect ledger(tab) == [0, 0, 0] and tab.is_visible("8 of 8 pinches left")
  expect tab.is_visible("Jellies, 6 of 12")
  tab.click("Diary")
  expect tab.texts(css(".diary small")) == ["38 eaten, {released - 38} filtered"]
  expect tab.texts(css(".diary p")) == [news]
}

test "a double click is one night, and there's no feeding in the dark" {
  tab = open_tank()
  tab.double_click("Lights out")
  expect tab.is_disabled("Release a pinch from A") and tab.is_disabled("The night passes…")
  wait(20s)
  expect tab.texts(css("#day")) == ["Day 2"] and tab.is_enabled("Release a pinch from A")
}

test "the diary starts empty, and then has the latest day first" {
  tab = open_tank()
  tab.click("Diary")
  expect tab.has_text(role(:tabpanel, "Diary"), "Nothing yet.")
  pass_night(tab)
  pass_night(tab)
  expect tab.texts(css(".diary h3")) == ["Day 2", "Day 1"]
}
