import test_tabs { css, role, wait }
import ./helpers { ledger, open_tank }

with test_tabs

test "the keys choose an inlet, feed, show the paths and set the pace" {
  tab = open_tank()
  for (key, letter) in [("b", "B"), ("c", "C"), ("a", "A")] {
    tab.press(key)
    expect tab.is_visible("Release a pinch from {letter}")
  }

  for key in ["f", "s", "h"] { tab.press(key) }
  expect ledger(tab).sum() == 30 and tab.is_checked("Show paths")
  expect tab.attribute("Four times as fast", "aria-pressed") == "true"
  tab.press("p")
  expect tab.attribute("Pause", "aria-pressed") == "true"
  tab.press("p")
  expect tab.attribute("Real time", "aria-pressed") == "true"
}

test "holding F down releases one pinch, and F does nothing at night or in the guide" {
  tab = open_tank()
  tab.key_down("f")
  for _ in 0..5 { tab.key_repeat("f") }
  tab.key_up("f")
  tab.click("Guide")
  expect tab.is_visible(role(:dialog, "How to keep comb jellies"))
  tab.press("f")
  tab.click("Back to the tank")
  tab.click("Lights out")
  tab.press("f")
  expect ledger(tab).sum() == 30 and tab.count(css("dialog")) == 0
}
