import test_tabs { BrowserTab, becomes_true, css, role, wait }
import ../helpers { ledger, open_tank, pass_night, pick, rehome, start_over, swap, tank_in }
import ../rules/aquarium { Aquarium }
import ../rules/samples { full_aquarium, serve }
import ../rules/vector { Vector }

with test_tabs

const used = "Today's feeding by hand is used."

// The offer to feed the watched jelly by hand, or else the reason that there's none.
fn by_hand(tab: BrowserTab) -> Text { tab.texts(css(".by-hand, .hindrance")).join(" ") }

fn feed_by_hand(tab: BrowserTab, name: Str) {
  pick(tab, name)
  tab.click("Feed {name} by hand")
}

test "a feeding by hand waits ahead of the watched jelly while paused, and then fills it" {
  set_time_limit(120s)
  (name, id, appetite, ahead_mm) = each(("Dot", 4, 4, 20.0), ("Opal", 0, 10, 33.0))
  tab = open_tank(is_still: true)
  before = tank_in(tab)
  feed_by_hand(tab, name)
  wait(1s)
  expect tab.is_visible("7 of 8 pinches left") and ledger(tab) == [30, 0, 0]
  meals = css(".resident[aria-pressed=true] .meals")
  expect tab.attribute(meals, "aria-label") == "has eaten 0 of {appetite}"
  after = tank_in(tab)
  expect after.jellies == before.jellies and after.inlets == before.inlets
  center_mm =
    before.jellies[id].center * 200.0 + Vector.toward(before.jellies[id].heading) * ahead_mm
  expect after.food.floating.all(speck => (speck.position * 200.0).distance_to(center_mm) <= 20.0)

  // The keys still work, though the button that had the focus has gone.
  tab.press("p")
  wait(20s)
  expect tab.attribute(meals, "aria-label") == "has eaten {appetite} of {appetite}"
}

test "there's one feeding by hand a day, whoever is watched, after a reload and in any window" {
  set_time_limit(120s)
  first = open_tank(is_still: true)
  feed_by_hand(first, "Dot")
  pick(first, "Pip")
  expect by_hand(first) == used
  first.reload()
  second = open_tank(is_still: true)
  expect by_hand(first) == used and by_hand(second) == used
  second.close()
  for _ in 0..7 { first.click("Release a pinch from A") }
  expect first.is_visible("0 of 8 pinches left") and ledger(first) == [240, 0, 0]
  pass_night(first)
  pick(first, "Pip")
  expect by_hand(first) == "Feed Pip by hand" and first.is_enabled("Feed Pip by hand")
  first.click("Diary")
  expect first.texts(css(".diary small")) == ["0 eaten, 240 filtered"]
}

test "with no pinch left, nobody can be fed by hand" {
  set_time_limit(120s)
  tab = open_tank(is_still: true)
  for _ in 0..8 { tab.click("Release a pinch from A") }
  pick(tab, "Dot")
  expect by_hand(tab) == "No pinch is left to feed it by hand."
}

test "a jelly that's full can't be fed by hand, and one that's a speck short can" {
  var aquarium = Aquarium()
  serve(edit aquarium, [0, 0, 0, 4, 3])
  tab = open_tank(saved: aquarium, is_still: true)
  pick(tab, "Pip")
  expect by_hand(tab) == "It's full, so it can't be fed by hand."
  feed_by_hand(tab, "Dot")
  expect ledger(tab) == [30, 7, 23]
}

test "nobody can be fed by hand at dusk or before dawn" {
  tab = open_tank(is_still: true)
  tab.click("Lights out")
  for day in ["Day 1", "Day 2"] {
    expect tab.texts(css("#day")) == [day] and tab.is_disabled("Feed Opal by hand")
    wait(3s)
  }

  expect tab.is_enabled("Feed Opal by hand") and tab.is_visible("8 of 8 pinches left")
}

test "a swap doesn't bring the feeding by hand back, nor 59 minutes away, but a night away does" {
  set_time_limit(120s)
  tab = open_tank(saved: Aquarium { ..Aquarium(), day: 4 }, is_still: true)
  tab.click("Feed Opal by hand")
  swap(tab, "Opal")
  expect ledger(tab) == [30, 0, 0] and tab.is_visible("7 of 8 pinches left")
  expect tab.is_visible(role(:img, "Iris, magnified")) and by_hand(tab) == used
  wait(1s)
  for (away, shown) in [(59m, used), (61m, "Feed Iris by hand")] {
    tab.hide()
    wait(away)
    tab.show()
    wait(1s)
    expect by_hand(tab) == shown
  }
}

test "rehoming doesn't bring the feeding by hand back, and a new tank does" {
  tab = open_tank(saved: full_aquarium(), is_still: true)
  tab.click("Feed Opal by hand")
  rehome(tab, "Opal")
  expect tab.is_visible(role(:img, "Prism, magnified")) and by_hand(tab) == used
  start_over(tab)
  expect by_hand(tab) == "Feed Opal by hand"
}

fn tonight(tab: BrowserTab) -> Text { tab.texts(css(".tonight")).join(" ") }

test "Wisp is too torn to grow on its first night, however much it eats, and can be fed by hand" {
  set_time_limit(120s)
  tab = open_tank(is_still: true)
  pick(tab, "Wisp")
  expect tonight(tab) == "Will shrink unless it eats, and is too torn to grow tonight."
  for button in ["Feed Wisp by hand", "Real time"] { tab.click(button) }
  expect becomes_true(20s, () => {
    expect tonight(tab).contains("too torn to grow tonight") and not tonight(tab).contains("thrive")
    tonight(tab) == "Fed, but too torn to grow tonight."
  })
}

test "a night later Wisp has six torn paddles, and food will make it thrive" {
  var aquarium = Aquarium()
  aquarium.pass_night()
  serve(edit aquarium, [0, 0, 9])
  tab = open_tank(saved: aquarium, is_still: true)
  pick(tab, "Wisp")
  expect tab.has_text(css(".close-up"), "6 of 64 paddles torn")
  expect tonight(tab) == "Needs 1 more speck to thrive."
}
