import test_tabs { css, role, wait }
import ../helpers { ledger, open_tank }

with test_tabs

test "each inlet has its own settings" {
  tab = open_tank()
  tab.click(role(:tab, "C"))
  expect tab.texts(css(".reading")) == ["4 of 10", "70° clockwise", "300° from the top"]
  tab.type("Flow", "0")
  tab.type("Aim", "-25")
  tab.type("Place", "200")
  expect tab.texts(css(".reading")) == ["shut", "25° counterclockwise", "200° from the top"]
  tab.click(role(:tab, "A"))
  tab.type("Aim", "0")
  expect tab.texts(css(".reading")) == ["4 of 10", "at the middle", "60° from the top"]
  tab.click(role(:tab, "C"))
  expect [tab.value("Flow"), tab.value("Aim"), tab.value("Place")] == ["0", "-25", "200"]
}

// How many specks of a pinch the drain takes, with A aimed at it from close by and the rest shut.
fn filtered_from(letter: Str) -> Int {
  tab = open_tank()
  for shut in ["C", "B", "A"] {
    tab.click(role(:tab, shut))
    tab.type("Flow", "0")
  }

  tab.type("Place", "25")
  tab.type("Aim", "-80")
  tab.type("Flow", "2")
  tab.click(role(:tab, letter))
  tab.click("Release a pinch from {letter}")
  wait(20s)
  ledger(tab)[2]
}

test "most of a pinch that's aimed at the drain is wasted" { expect filtered_from("A") > 15 }

test "food comes from the chosen inlet" { expect filtered_from("B") == 0 }
