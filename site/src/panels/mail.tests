import test_tabs { BrowserTab, css, wait }
import ../helpers { open_letters, open_tank, pass_night, start_over }
import ../rules/aquarium { Aquarium }
import ../rules/post { Post }
import ../rules/samples { mixed_aquarium }

with test_tabs

fn terms(tab: BrowserTab) -> List<Text> { tab.texts(css(".letter dd")) }

test "no letter comes before day 4, and then the page shows the first, and who fits it" {
  set_time_limit(120s)
  tab = open_tank(is_still: true)
  open_letters(tab)
  for _ in 0..3 {
    expect tab.count(css(".letter, .waiting")) == 0 and tab.has_text(css(".blank"), "from day 4")
    expect not tab.has_text(css("body"), "A letter is waiting.")
    pass_night(tab)
  }

  expect tab.has_text(css(".toasts"), "A letter is waiting.") and tab.count(css(".waiting")) == 1
  expect terms(tab)
    == ["A lobed jelly of 60 mm or more, with no torn paddle", "A whole 24 mm gooseberry", "Opal"]
  expect tab.is_visible("0 swaps made")
}

test "each letter has its own sender and terms, and they come round again" {
  set_time_limit(120s)
  tab = open_tank(saved: Aquarium { ..mixed_aquarium(), day: 4 }, is_still: true)
  open_letters(tab)
  for (sender, wanted, sent, fitting) in [
    (
      "Saltmarsh Aquarium",
      "A lobed jelly of 60 mm or more",
      "A whole 24 mm gooseberry",
      "Opal and Iris",
    ),
    ("Tidepool School", "A lobed hatchling of 24 mm or more", "A whole 18 mm gooseberry", "Glim"),
    ("North Quay Laboratory", "A 30 mm gooseberry", "A whole 18 mm lobed hatchling", "Nobody yet"),
    (
      "Lantern Bay Rescue",
      "A gooseberry that hatched in this tank",
      "A 48 mm lobed adult with 16 torn paddles, four nights from whole",
      "Nacre, Lumen, Mote and Vela",
    ),
  ] {
    expect tab.texts(css(".letter h3")) == [sender]
    expect terms(tab) == ["{wanted}, with no torn paddle", sent, fitting]
    tab.click("Decline")
    expect tab.count(css(".letter, .waiting")) == 0
      and tab.has_text(css(".blank"), "No letter is waiting.")
    pass_night(tab)
  }

  expect tab.is_visible("Saltmarsh Aquarium") and tab.is_visible("0 swaps made")
}

test "after a letter is declined, three days away bring the next" {
  tab = open_tank(saved: Aquarium { ..Aquarium(), day: 4 }, is_still: true)
  wait(1s)
  open_letters(tab)
  tab.click("Decline")
  tab.close()
  wait(72h)
  later = open_tank(is_still: true)
  wait(1s)
  expect later.has_text(css(".toast"), "A letter is waiting.")
  open_letters(later)
  expect later.texts(css("#day")) == ["Day 5"] and later.is_visible("Tidepool School")
}

test "a new tank starts the letters again" {
  set_time_limit(120s)
  tab = open_tank(
    saved: Aquarium { ..Aquarium(), day: 9, post: Post { answered: 2, swaps: 2 } },
    is_still: true,
  )
  open_letters(tab)
  expect tab.is_visible("North Quay Laboratory") and tab.is_visible("2 swaps made")
  start_over(tab)
  expect tab.count(css(".letter")) == 0 and tab.is_visible("0 swaps made")
  for _ in 0..3 { pass_night(tab) }
  expect tab.is_visible("Saltmarsh Aquarium")
}
