import test_tabs { css, role, wait }
import ../helpers {
  feed_everyone, ledger, open_tank, pass_night, pick, rehome, set_inlets, watched_name,
}
import ../rules/condition { Species }
import ../rules/samples { two_species }

with test_tabs

test "after a good day, the morning brings growth, a hatchling and a new ration" {
  set_time_limit(120s)
  tab = open_tank()
  expect tab.is_visible("0 of 5 fed")
  set_inlets(tab, [(70, 5), (70, 5), (-20, 5)])
  feed_everyone(tab)
  expect tab.is_visible("Will grow 3 mm tonight, and is ready to spawn.")
  released = ledger(tab).sum()
  pass_night(tab)
  news = "Iris hatched. Opal, Prism, Pip and Dot grew. 3 paddles mended."
  expect tab.has_text(css(".toast"), news)
  expect tab.texts(css("#day")) == ["Day 2"] and tab.is_visible("0 of 6 fed")
  expect tab.is_visible("69 mm adult") and tab.texts(css(".resident .torn")) == ["6 torn"]
  expect ledger(tab) == [0, 0, 0] and tab.is_visible("8 of 8 pinches left")
  expect tab.is_visible("Jellies, 6 of 12")
  tab.click("Diary")
  expect tab.texts(css(".diary small")) == ["38 eaten, {released - 38} filtered"]
  expect tab.texts(css(".diary p")) == [news]
}

test "the close-ups say who gets the last place, and the night bears them out" {
  set_time_limit(120s)
  many = each(Species.all)
  tab = open_tank(saved: two_species(many, (9, 2), [0, 10]), is_still: true)
  expect tab.is_visible("Will grow 3 mm tonight, but there's no room for its young.")
  pick(tab, "Mote")
  expect tab.is_visible("Will grow 3 mm tonight, and is ready to spawn.")
  pass_night(tab)
  expect tab.has_text(css(".toast"), "There was no room for more hatchlings.")

  // The news lies over the end of the roster until it fades.
  wait(10s)
  pick(tab, "Vela")
  expect tab.is_visible(if many == :lobed { "12 mm gooseberry" } else { "12 mm hatchling" })
}

test "a parent in a full tank has no room for its young, until another is rehomed" {
  tab = open_tank(saved: two_species(:lobed, (12, 0), [0]), is_still: true)
  expect tab.has_text(css(".tonight"), "there's no room for its young")
  pick(tab, "Pip")
  rehome(tab, "Pip")
  expect watched_name(tab) == "Opal" and tab.has_text(css(".tonight"), "ready to spawn")
}

test "a double click is one night, and there's no feeding in the dark" {
  tab = open_tank()
  tab.double_click("Lights out")
  expect tab.is_disabled("Release a pinch from A") and tab.is_disabled("The night passes…")
  wait(20s)
  expect tab.texts(css("#day")) == ["Day 2"] and tab.is_enabled("Release a pinch from A")
}

test "the diary starts empty, and then has the latest day first" {
  tab = open_tank()
  tab.click("Diary")
  expect tab.has_text(role(:tabpanel, "Diary"), "Nothing yet.")
  pass_night(tab)
  pass_night(tab)
  expect tab.texts(css(".diary h3")) == ["Day 2", "Day 1"]
}
