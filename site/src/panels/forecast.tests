import test_tabs { BrowserTab, css, role, wait }
import ../helpers { ledger, open_tank, pass_night, pick, rehome, set_inlets, start_over, tank_in }
import ../rules/aquarium { Aquarium, first_inlets }
import ../rules/condition { Condition }
import ../rules/samples { gooseberry }
import ../rules/tank { Tank }
import ../rules/vector { Vector }

with test_tabs

fn lines(tab: BrowserTab) -> List<Text> {
  wait(500ms)
  tab.texts(css(".forecast dd"))
}

test "a new tank's forecast strands the hatchlings, and two known settings suit everyone" {
  (fed, none_there) = ("drift through the food", "none in the tank")
  tab = open_tank(is_still: true)
  expect lines(tab) == [fed, "stranded in the middle", none_there, "7% down the drain"]
  set_inlets(tab, [(70, 5), (70, 5), (-20, 5)])
  expect lines(tab) == [fed, fed, none_there, "2% down the drain"]
  expect tab.has_text(css(".advice"), "This suits everyone")
  set_inlets(tab, [(80, 5), (-25, 5), (80, 5)])
  tab.click(role(:tab, "B"))
  expect lines(tab) == [fed, fed, none_there, "1% down the drain"]
  expect tab.has_text(css(".advice"), "This suits everyone")
}

test "a setting that will tear Prism isn't said to suit everyone" {
  tab = open_tank(is_still: true)
  set_inlets(tab, [(30, 4), (60, 3), (-5, 6)])
  expect lines(tab)[0] == "scrape the glass"
  expect not tab.has_text(css(".advice"), "This suits everyone")
  expect tab.texts(css(".knocked")) == ["Prism would be knocked."]
  expect tab.is_visible("Your jellies, over the next two minutes")
}

test "Opal is named for a setting that tears it in 23 seconds, at either pace and any frame rate" {
  set_time_limit(120s)
  (rate, (key, speed)) = (each(10, 30, 60), each(("h", 4), ("p", 1)))
  tab = open_tank(is_still: true)
  set_inlets(tab, [(40, 8), (50, 7), (-10, 6)])
  expect lines(tab)[0] == "scrape the glass"
  expect tab.texts(css(".knocked")) == ["Opal would be knocked."]

  // A small tank is much quicker to draw.
  tab.resize(340, 190)
  tab.set_frame_rate(rate)
  wait(500ms)
  tab.press(key)
  tears = css(".roster li:first-child .torn")
  wait(22s / speed)
  expect tab.count(tears) == 0
  wait(2s / speed)
  expect tab.count(tears) == 1
}

test "a forecast changes nothing in the real tank, though its jellies are torn and fed" {
  tab = open_tank(is_still: true)
  set_inlets(tab, [(30, 4), (60, 3), (-5, 6)])
  expect lines(tab)[0] == "scrape the glass"
  kept = tank_in(tab)
  expect kept.jellies == Aquarium().tank.jellies and kept.food == Aquarium().tank.food
  expect tab.is_visible("8 of 8 pinches left")
}

test "a setting that suits everyone still does once the day's food has been released" {
  tab = open_tank(is_still: true)
  set_inlets(tab, [(70, 5), (70, 5), (-20, 5)])
  before = lines(tab)
  expect before[..2] == ["drift through the food", "drift through the food"]
  expect tab.has_text(css(".advice"), "This suits everyone") and tab.count(css(".knocked")) == 0
  for _ in 0..8 { tab.click("Release a pinch from C") }
  for letter in ["A", "C"] { tab.click(role(:tab, letter)) }
  expect lines(tab) == before and tab.has_text(css(".advice"), "This suits everyone")
  set_inlets(tab, [(45, 4), (70, 4), (70, 4)])
  expect lines(tab)[1] == "stranded in the middle"
}

test "the last advice is dimmed with its verdicts until the new trial is over" {
  tab = open_tank(is_still: true)
  wait(500ms)
  tab.type("Flow", "0")
  expect tab.count(css("dl.stale")) == 1 and tab.count(css(".advice.stale")) == 1
  wait(500ms)
  expect tab.count(css(".stale")) == 0
}

test "a kind that's absent is said to be" {
  var kept = Tank(first_inlets)
  kept.add(Condition { length: 20 }, Vector {}, 0.0)
  tab = open_tank(saved: Aquarium { tank: kept }, is_still: true)
  expect lines(tab)[..2] == ["none in the tank", "stranded in the middle"]
}

test "the usual setting tears gooseberries, and the advice leads to one that suits everyone" {
  var aquarium = Aquarium()
  for x in [0.0, 0.3] { aquarium.tank.add(gooseberry(24), Vector { x }, 0.0) }
  tab = open_tank(saved: aquarium, is_still: true)
  set_inlets(tab, [(70, 5), (70, 5), (-20, 5)])
  expect lines(tab)[..3] == ["drift through the food", "drift through the food", "scrape the glass"]
  expect tab.texts(css(".forecast dt"))[2] == "Gooseberries"
  expect tab.has_text(
    css(".advice"),
    "Gooseberries float up to the drain. At flow 5, aim the upper inlets 80° clockwise and the lowest 25° against, and feed from it.",
  )
  set_inlets(tab, [(80, 5), (-25, 5), (80, 5)])
  tab.click(role(:tab, "B"))
  expect lines(tab)[..3] == List.filled(3, "drift through the food")
  expect tab.has_text(css(".advice"), "This suits everyone")
}

test "a gooseberry that scrapes on the advised setting gets other advice, whichever inlet is chosen" {
  set_time_limit(120s)
  var aquarium = Aquarium()
  aquarium.tank.add(gooseberry(30), Vector { y: -170.0 / 200.0 }, 0.0)
  tab = open_tank(saved: aquarium, is_still: true)
  expect lines(tab)[2] == "scrape the glass"
  expect tab.has_text(
    css(".advice"),
    "At flow 5, aim the upper inlets 80° clockwise and the lowest",
  )
  set_inlets(tab, [(80, 5), (-25, 5), (80, 5)])
  for letter in ["A", "B", "C"] {
    tab.click(role(:tab, letter))
    expect lines(tab)[2] == "scrape the glass"
    expect tab.texts(css(".advice")) == [
      "Iris would be knocked. Gooseberries float up to the drain, even in this sweep. Try easing the lowest inlet to flow 3.",
    ]
  }
}

test "adults and hatchlings count lobed jellies only, and a new tank has no gooseberries" {
  var kept = Tank(first_inlets)
  kept.add(gooseberry(12), Vector {}, 0.0)
  kept.add(gooseberry(30), Vector { x: 0.3 }, 0.0)
  tab = open_tank(saved: Aquarium { tank: kept }, is_still: true)
  expect lines(tab)[..3].map(line => line == "none in the tank") == [true, true, false]
  bring_about(:new_tank, tab)
  expect lines(tab)[2] == "none in the tank"
}

// Opal starts against the glass, and the rest are hatchlings. The current soon takes her off it.
fn with_opal_on_glass(count: Int) -> Aquarium {
  var kept = Tank(first_inlets)
  kept.add(Condition { length: 50 }, Vector { y: 1.0 }, 3.1)
  for i in 1..count {
    kept.add(Condition { length: 12 }, Vector.toward(F64(i)) * 0.3, 0.0)
  }

  Aquarium { tank: kept }
}

type Occasion = reload | inlet | choice | lights_out | time_away | rehoming | new_tank

fn bring_about(occasion: Occasion, tab: BrowserTab) {
  match occasion {
    :reload => tab.reload()
    :inlet => tab.type("Aim", "46")
    :choice => tab.click(role(:tab, "B"))
    :lights_out => pass_night(tab)
    :time_away => {
      tab.hide()
      wait(61m)
      tab.show()
    }
    :rehoming => {
      pick(tab, "Pip")
      rehome(tab, "Pip")
    }
    :new_tank => start_over(tab)
  }
}

test "it's worked out afresh on each occasion that calls for it, and not for drifting or feeding" {
  set_time_limit(120s)
  occasion = each(Occasion.all)

  // With five, a new tank has the same inlets, day and names as the old one.
  tab = open_tank(
    saved: with_opal_on_glass(if occasion == :rehoming { 12 } else { 5 }),
    is_still: true,
  )
  before = lines(tab)
  expect before[0] == "scrape the glass"
  tab.click("Four times as fast")
  wait(2s)
  tab.click("Release a pinch from A")
  tab.click("Pause")
  expect lines(tab) == before and ledger(tab).sum() == 30
  bring_about(occasion, tab)
  wait(500ms)
  expect lines(tab)[0] is "drift through the food" | "miss most of the food"
}

test "a new tank in one window is forecast in the other too" {
  first = open_tank(saved: with_opal_on_glass(5), is_still: true)
  second = open_tank(is_still: true)
  expect lines(second)[0] == "scrape the glass"
  bring_about(:new_tank, first)
  expect lines(second)[0] == "drift through the food"
}

test "the forecast follows the inlets" {
  tab = open_tank()
  expect lines(tab)[..2] == ["drift through the food", "stranded in the middle"]
  expect tab.has_text(css(".advice"), "Hatchlings gather in the eddy's eye.")
  for letter in ["A", "B", "C"] {
    tab.click(role(:tab, letter))
    tab.type("Flow", "0")
  }

  expect lines(tab)
    == ["scrape the glass", "scrape the glass", "none in the tank", "0% down the drain"]
  expect tab.has_text(css(".advice"), "Too slow and they sink")
}

test "it's for food from the chosen inlet" {
  tab = open_tank(is_still: true)
  from_a = lines(tab)[3]
  tab.click(role(:tab, "C"))
  var trial = Trial(Aquarium().tank, 2)
  percent = trial.run(1200)?.percent_filtered else panic("the trial didn't end")
  expect lines(tab)[3] == "{percent}% down the drain" and lines(tab)[3] != from_a
  expect tab.is_visible("Food from C")
}
