import test_tabs { BrowserTab, css, role, wait }
import ../helpers { open_tank }
import ../rules/aquarium { first_inlets }

with test_tabs

fn lines(tab: BrowserTab) -> List<Text> {
  wait(500ms)
  tab.texts(css(".forecast dd"))
}

// Sets the aim and flow of A, B and C in turn, which leaves C chosen.
fn set_inlets(tab: BrowserTab, settings: [(Int, Int)]) {
  for i, (aim, flow) in settings {
    tab.click(role(:tab, ["A", "B", "C"][i]))
    tab.type("Aim", "{aim}")
    tab.type("Flow", "{flow}")
  }
}

test "a setting that will tear Prism isn't said to suit everyone" {
  tab = open_tank(is_still: true)
  set_inlets(tab, [(30, 4), (60, 3), (-5, 6)])
  expect lines(tab)[0] == "scrape the glass"
  expect not tab.has_text(css(".advice"), "This suits everyone")
}

test "the forecast follows the inlets" {
  tab = open_tank()
  expect lines(tab)[..2] == ["drift through the food", "stranded in the middle"]
  expect tab.has_text(css(".advice"), "Hatchlings gather in the eddy's eye.")
  for letter in ["A", "B", "C"] {
    tab.click(role(:tab, letter))
    tab.type("Flow", "0")
  }

  expect lines(tab) == ["scrape the glass", "scrape the glass", "0% down the drain"]
  expect tab.has_text(css(".advice"), "Too slow and they sink")
}

test "it's for food from the chosen inlet" {
  tab = open_tank()
  from_a = lines(tab)[2]
  tab.click(role(:tab, "C"))
  var trial = Trial(first_inlets, 2)
  percent = trial.run(600)?.percent_filtered else panic("the trial didn't end")
  expect lines(tab)[2] == "{percent}% down the drain" and lines(tab)[2] != from_a
  expect tab.is_visible("Food from C")
}
