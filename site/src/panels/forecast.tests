import test_tabs { BrowserTab, css, role, wait }
import ../helpers { open_tank }
import ../rules/aquarium { first_inlets }

with test_tabs

fn lines(tab: BrowserTab) -> List<Text> {
  wait(500ms)
  tab.texts(css(".forecast dd"))
}

test "the forecast follows the inlets" {
  tab = open_tank()
  expect lines(tab)[..2] == ["drift through the food", "stranded in the middle"]
  expect tab.has_text(css(".advice"), "Hatchlings gather in the eddy's eye.")
  for letter in ["A", "B", "C"] {
    tab.click(role(:tab, letter))
    tab.type("Flow", "0")
  }

  expect lines(tab) == ["scrape the glass", "scrape the glass", "0% down the drain"]
  expect tab.has_text(css(".advice"), "Too slow and they sink")
}

test "it's for food from the chosen inlet" {
  tab = open_tank()
  from_a = lines(tab)[2]
  tab.click(role(:tab, "C"))
  var trial = Trial(first_inlets, 2)
  percent = trial.run(600)?.percent_filtered else panic("the trial didn't end")
  expect lines(tab)[2] == "{percent}% down the drain" and lines(tab)[2] != from_a
  expect tab.is_visible("Food from C")
}
