// Saving the aquarium and opening it again. windows.tests has more, with two windows.
import json
import test_tabs { css, open_blank_tab, role, wait }
import ./helpers {
  ledger, open_letters, open_tank, pass_night, pick, roster, watched_name, write_save,
}
import ./rules/aquarium { Aquarium }

with test_tabs

test "a reload keeps the inlets, the food, the day and the diary" {
  tab = open_tank()
  pass_night(tab)
  tab.type("Flow", "6")
  tab.click("Release a pinch from A")
  wait(10s)
  before = ledger(tab)
  tab.reload()
  expect tab.value("Flow") == "6" and ledger(tab) == before and before.sum() == 30
  expect tab.texts(css("#day")) == ["Day 2"] and tab.is_visible("65 mm adult")
  tab.click("Diary")
  expect tab.texts(css(".diary h3")) == ["Day 1"]
}

test "a reload forgets the pace, the choice of inlet, who was watched and the paths" {
  tab = open_tank()
  for button in ["Pause", role(:tab, "B"), "Show paths"] { tab.click(button) }
  tab.type("Flow", "7")
  pick(tab, "Dot")
  tab.reload()
  expect tab.attribute("Real time", "aria-pressed") == "true" and not tab.is_checked("Show paths")
  expect tab.is_visible("Release a pinch from A") and watched_name(tab) == "Opal"
  tab.click(role(:tab, "B"))
  expect tab.value("Flow") == "7"
}

test "the tank goes on when nothing can be saved" {
  tab = open_tank()
  tab.set_storage_full(true)
  tab.click("Release a pinch from A")
  wait(10s)
  expect ledger(tab).sum() == 30 and tab.texts(css("#day")) == ["Day 1"]
}

test "an open tank survives its save being spoiled" {
  tab = open_tank()
  pass_night(tab)
  write_save(tab, "nonsense")
  wait(4s)
  tab.reload()
  expect tab.texts(css("#day")) == ["Day 2"]
}

test "a saved tank whose food doesn't add up is refused, and the page says so" {
  tab = open_blank_tab()
  forged = json.encode(Aquarium()).replace(`"released":0`, `"released":30`)
  write_save(tab, forged)
  tab.visit("/")
  expect tab.has_text(css(".toast"), "Your saved tank couldn't be read")
  expect tab.is_visible("8 of 8 pinches left")
}

// A save as the page wrote it before there were letters or species, cut down to two jellies.
fn old_save(day: Int) -> Text {
  whole = json.encode(List.filled(64, 0))
  """
    \{"tank":\{"inlets":[\{"place":60,"aim":70,"flow":5},\{"place":180,"aim":70,"flow":5},
    \{"place":300,"aim":-20,"flow":5}],"jellies":[
    \{"id":0,"condition":\{"length":63,"paddles":\{"tears":{whole}},"meals":0,"good_nights":0},
    "center":\{"x":0.73,"y":0.07},"heading":2.2,"stroke":"ahead","knocks":0,"since_knock":5,"since_stroke":0},
    \{"id":4,"condition":\{"length":24,"paddles":\{"tears":{whole}},"meals":0,"good_nights":0},
    "center":\{"x":-0.38,"y":0.26},"heading":2.1,"stroke":"ahead","knocks":0,"since_knock":5,"since_stroke":0}],
    "food":\{"floating":[],"released":0,"eaten":0,"filtered":0},"next_id":8,"meals_rehomed":0},
    "day":{day},"diary":[\{"day":{day - 1},"eaten":38,"filtered":202,"mended":0,"hatched":[5,6,7],
    "came_of_age":[],"grew":[0,4],"shrank":[],"is_crowded":false}],"deeds":0,"tank_number":1}
    """
}

test "a save from before the letters opens as it was, with the first waiting from day 4" {
  day = each(3, 4, 12)
  tab = open_blank_tab()
  tab.set_reduced_motion(true)
  write_save(tab, old_save(day))
  tab.visit("/")
  expect tab.texts(css("#day")) == ["Day {day}"] and tab.count(css(".toast, .berry")) == 0
  expect roster(tab) == ["Opal", "Dot"] and tab.is_visible("63 mm adult")
  tab.click("Diary")
  expect tab.texts(css(".diary p")) == ["Iris, Halo and Glim hatched. Opal and Dot grew."]
  open_letters(tab)
  expect tab.is_visible("Saltmarsh Aquarium") == (day >= 4) and tab.is_visible("0 swaps made")
}

test "a save from before feeding by hand, with three pinches gone, has five left and that unused" {
  tab = open_blank_tab()
  tab.set_reduced_motion(true)
  three_gone = `"released":90,"eaten":0,"filtered":90`
  write_save(tab, old_save(4).replace(`"released":0,"eaten":0,"filtered":0`, three_gone))
  tab.visit("/")
  expect tab.is_visible("5 of 8 pinches left")
  tab.click("Feed Opal by hand")
  expect tab.is_visible("4 of 8 pinches left") and ledger(tab) == [30, 0, 90]
}

// A save from a day on which a jelly ate seven specks, and was then swapped.
fn save_after_swap() -> Text {
  whole = json.encode(List.filled(64, 0))
  """
    \{"tank":\{"inlets":[\{"place":60,"aim":45,"flow":4},\{"place":180,"aim":70,"flow":4},
    \{"place":300,"aim":70,"flow":4}],"jellies":[\{"id":1,"condition":\{"species":"gooseberry",
    "length":24,"paddles":\{"tears":{whole}},"meals":0,"good_nights":0,"came_by_swap":true},
    "center":\{"x":0,"y":0},"heading":0,"stroke":"ahead","knocks":0,"since_knock":5,"since_stroke":0}],
    "food":\{"floating":[],"released":30,"eaten":7,"filtered":23,"is_hand_feeding_used":false},
    "next_id":2,"meals_rehomed":7},"day":4,"diary":[],"deeds":3,"tank_number":1,
    "post":\{"answered":1,"swaps":1,"todays_reply":\{"accepted":\{"left":0,"came":1}}},"steps":90}
    """.replace("\n", "")
}

test "a save with the meals of a jelly that has left opens, and is written with the same names" {
  expect json.encode(json.decode<Aquarium>(save_after_swap())) == save_after_swap()
  tab = open_blank_tab()
  tab.set_reduced_motion(true)
  write_save(tab, save_after_swap())
  tab.visit("/")
  expect ledger(tab) == [0, 7, 23] and roster(tab) == ["Prism"] and tab.count(css(".toast")) == 0
}
