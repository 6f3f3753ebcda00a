import json
import test_tabs { BrowserTab, becomes_true, css, open_blank_tab, wait }
import ./helpers {
  ask_for_new_tank, ledger, open_letters, open_tank, pass_night, pick, read_save, roster, save_text,
  set_inlets, tank_in, write_save,
}
import ./rules/condition { Condition }
import ./rules/samples { full_aquarium }
import ./rules/vector { Vector }

with test_tabs

test "a reload keeps the inlets, the food, the day and the diary" {
  tab = open_tank()
  pass_night(tab)
  tab.type("Flow", "6")
  tab.click("Release a pinch from A")
  wait(10s)
  before = ledger(tab)
  tab.reload()
  expect tab.value("Flow") == "6" and ledger(tab) == before and before.sum() == 30
  expect tab.texts(css("#day")) == ["Day 2"] and tab.is_visible("65 mm adult")
  tab.click("Diary")
  expect tab.texts(css(".diary h3")) == ["Day 1"]
}

test "closing the page as the lights fade still ends the day" {
  tab = open_tank()
  tab.click("Lights out")
  wait(1s)
  tab.close()
  expect open_tank().texts(css("#day")) == ["Day 2"]
}

test "coming back after days away passes one night, once" {
  tab = open_tank(saved: Aquarium { ..Aquarium(), seen_at: Clock.now() - 72h })
  wait(1s)
  expect tab.has_text(css(".toast"), "Welcome back. A night has passed. 3 paddles mended.")
  tab.reload()
  wait(1s)
  expect tab.texts(css("#day")) == ["Day 2"] and tab.count(css(".toast")) == 0
}

test "a tab that's hidden for a while is paused, and after an hour a night passes" {
  tab = open_tank()
  tab.click("Release a pinch from A")
  wait(1s)
  tab.hide()
  before = ledger(tab)
  wait(50m)
  tab.show()
  expect ledger(tab) == before
  wait(1s)
  expect tab.texts(css("#day")) == ["Day 1"]
  tab.hide()
  wait(61m)
  tab.show()
  wait(1s)
  expect tab.texts(css("#day")) == ["Day 2"]
}

test "releasing one pinch and leaving for an hour shrinks nobody" {
  tab = open_tank(is_still: true)
  wait(1s)
  tab.click("Release a pinch from A")
  tab.hide()
  wait(61m)
  tab.show()
  wait(1s)
  expect tab.texts(css("#day")) == ["Day 2"] and ledger(tab) == [0, 0, 0]
  for (name, length) in [("Opal", 66), ("Prism", 57), ("Wisp", 48), ("Pip", 24), ("Dot", 18)] {
    pick(tab, name)
    expect tab.has_text(css(".close-up hgroup"), "{length} mm")
  }

  tab.click("Diary")
  expect tab.texts(css(".diary small")) == ["0 eaten, 30 filtered"]
  expect tab.texts(css(".diary p")) == ["3 paddles mended."]
}

test "a keeper who's watching a paused tank isn't taken to be away by a second window" {
  set_time_limit(120s)
  first = open_tank(saved: Aquarium { ..Aquarium(), seen_at: Clock.now() - 59m }, is_still: true)
  first.set_frame_rate(1)
  wait(70s)
  second = open_tank(is_still: true)
  wait(1s)
  expect first.texts(css("#day")) == ["Day 1"] and second.texts(css("#day")) == ["Day 1"]
}

test "two tabs share one ration, and both turning the lights out is one night" {
  set_time_limit(120s)
  (first, second) = (open_tank(), open_tank())
  for _ in 0..2 {
    first.click("Release a pinch from A")
    second.click("Release a pinch from A")
    wait(4s)
  }

  expect ledger(first).sum() == 120 and ledger(second).sum() == 120
  first.click("Lights out")
  wait(500ms)
  second.click("Lights out")
  wait(8s)
  expect first.texts(css("#day")) == ["Day 2"] and second.texts(css("#day")) == ["Day 2"]
}

test "a saved tank whose food doesn't add up is refused, and the page says so" {
  tab = open_blank_tab()
  forged = json.encode(Aquarium()).replace(`"released":0`, `"released":30`)
  write_save(tab, forged)
  tab.visit("/")
  expect tab.has_text(css(".toast"), "Your saved tank couldn't be read")
  expect tab.is_visible("8 of 8 pinches left")
}

// A save as the page wrote it before there were letters or species, cut down to two jellies.
fn old_save(day: Int) -> Text {
  whole = json.encode(List.filled(64, 0))
  """
    \{"tank":\{"inlets":[\{"place":60,"aim":70,"flow":5},\{"place":180,"aim":70,"flow":5},
    \{"place":300,"aim":-20,"flow":5}],"jellies":[
    \{"id":0,"condition":\{"length":63,"paddles":\{"tears":{whole}},"meals":0,"good_nights":0},
    "center":\{"x":0.73,"y":0.07},"heading":2.2,"stroke":"ahead","knocks":0,"since_knock":5,"since_stroke":0},
    \{"id":4,"condition":\{"length":24,"paddles":\{"tears":{whole}},"meals":0,"good_nights":0},
    "center":\{"x":-0.38,"y":0.26},"heading":2.1,"stroke":"ahead","knocks":0,"since_knock":5,"since_stroke":0}],
    "food":\{"floating":[],"released":0,"eaten":0,"filtered":0},"next_id":8,"meals_rehomed":0},
    "day":{day},"diary":[\{"day":{day - 1},"eaten":38,"filtered":202,"mended":0,"hatched":[5,6,7],
    "came_of_age":[],"grew":[0,4],"shrank":[],"is_crowded":false}],"deeds":0,"tank_number":1}
    """
}

test "a save from before the letters opens as it was, with the first waiting from day 4" {
  day = each(3, 4, 12)
  tab = open_blank_tab()
  tab.set_reduced_motion(true)
  write_save(tab, old_save(day))
  tab.visit("/")
  expect tab.texts(css("#day")) == ["Day {day}"] and tab.count(css(".toast, .berry")) == 0
  expect roster(tab) == ["Opal", "Dot"] and tab.is_visible("63 mm adult")
  tab.click("Diary")
  expect tab.texts(css(".diary p")) == ["Iris, Halo and Glim hatched. Opal and Dot grew."]
  open_letters(tab)
  expect tab.is_visible("Saltmarsh Aquarium") == (day >= 4) and tab.is_visible("0 swaps made")
}

test "a save from before feeding by hand, with three pinches gone, has five left and that unused" {
  tab = open_blank_tab()
  tab.set_reduced_motion(true)
  three_gone = `"released":90,"eaten":0,"filtered":90`
  write_save(tab, old_save(4).replace(`"released":0,"eaten":0,"filtered":0`, three_gone))
  tab.visit("/")
  expect tab.is_visible("5 of 8 pinches left")
  tab.click("Feed Opal by hand")
  expect tab.is_visible("4 of 8 pinches left") and ledger(tab) == [30, 0, 90]
}

test "the tank goes on when nothing can be saved" {
  tab = open_tank()
  tab.set_storage_full(true)
  tab.click("Release a pinch from A")
  wait(10s)
  expect ledger(tab).sum() == 30 and tab.texts(css("#day")) == ["Day 1"]
}

test "an open tank survives its save being spoiled" {
  tab = open_tank()
  pass_night(tab)
  write_save(tab, "nonsense")
  wait(4s)
  tab.reload()
  expect tab.texts(css("#day")) == ["Day 2"]
}

// Everything that a keeper can do, and what the page shows once they've done it on the fourth day
// of a full tank.
table Deed   | day: Int | flow: Int | specks: Int | jellies: Int | gooseberries: Int | letters: Int {
  aim        | 4        | 7         | 0           | 12           | 0                 | 1
  feed       | 4        | 4         | 30          | 12           | 0                 | 1
  by_hand    | 4        | 4         | 30          | 12           | 0                 | 1
  lights_out | 5        | 4         | 0           | 12           | 0                 | 1
  rehome     | 4        | 4         | 0           | 11           | 0                 | 1
  swap       | 4        | 4         | 0           | 12           | 1                 | 0
  decline    | 4        | 4         | 0           | 12           | 0                 | 0
  start_over | 1        | 4         | 0           | 5            | 0                 | 0
}

fn open_fourth_day() -> BrowserTab { open_tank(saved: Aquarium { ..full_aquarium(), day: 4 }) }

fn carry_out(deed: Deed, tab: BrowserTab) {
  match deed {
    :aim => tab.type("Flow", "7")
    :feed => tab.click("Release a pinch from A")
    :by_hand => tab.click("Feed Opal by hand")
    :lights_out => tab.click("Lights out")
    :rehome => helpers.rehome(tab, "Opal")
    :swap => helpers.swap(tab, "Opal")
    :decline => {
      open_letters(tab)
      for button in ["Decline", "Jellies, 12 of 12"] { tab.click(button) }
    }
    :start_over => helpers.start_over(tab)
  }
}

fn expect_done(deed: Deed, tab: BrowserTab) {
  expect tab.texts(css("#day")) == ["Day {deed.day}"] and tab.value("Flow") == "{deed.flow}"
  expect ledger(tab).sum() == deed.specks and tab.count(css(".resident")) == deed.jellies
  expect tab.count(css(".berry")) == deed.gooseberries
    and tab.count(css(".waiting")) == deed.letters
  expect tab.is_visible("Today's feeding by hand is used.") == (deed == :by_hand)
}

test "whatever the keeper does is done once, however soon they leave" {
  set_time_limit(120s)
  deed = each(Deed.all)
  tab = open_fourth_day()
  carry_out(deed, tab)
  is_closed = each(true, false)
  if is_closed { tab.close() } else { tab.hide() }
  next = open_tank()
  expect_done(deed, next)
  next.set_frame_rate(1)
  wait(3s)
  expect_done(deed, next)
}

test "an inlet stays put when another window's routine save crosses with its own" {
  tab = open_tank()
  wait(4s)
  routine = save_text(tab)
  tab.type("Flow", "7")
  write_save(tab, routine)
  tab.reload()
  expect tab.value("Flow") == "7"
}

test "whatever the keeper does outlasts a save from a window that hadn't heard of it" {
  set_time_limit(120s)
  deed = each(Deed.all)
  tab = open_fourth_day()
  tab.set_frame_rate(1)

  // The other window has heard of an earlier deed, so only the last one sets the two apart.
  tab.type("Aim", "50")
  routine = save_text(tab)
  carry_out(deed, tab)
  wait(2100ms)
  write_save(tab, routine)
  expect_done(deed, tab)
  expect_done(deed, open_tank())
}

test "a window that missed what the keeper did doesn't save over it" {
  set_time_limit(120s)
  deed = each(Deed.all)
  behind = open_fourth_day()
  behind.set_frame_rate(1)
  other = open_blank_tab(browser: "elsewhere")
  other.set_frame_rate(1)
  write_save(other, save_text(behind))
  other.visit("/")
  carry_out(deed, other)
  other.hide()
  write_save(behind, save_text(other), is_heard: false)
  wait(15s)
  expect_done(deed, behind)
  behind.reload()
  expect_done(deed, behind)
}

// A paused window that hasn't heard that another has released so many pinches, and then fed Dot by
// hand.
fn open_behind(pinches: Int) -> BrowserTab {
  var ahead = Aquarium { ..full_aquarium(), day: 4 }, dice = random.new(1)
  for _ in 0..pinches { ahead.tank.feed(0, edit dice) }
  behind = open_tank(saved: ahead, is_still: true)
  expect ahead.tank.feed_by_hand(4, edit dice)
  ahead.deeds += 1
  write_save(behind, json.encode(ahead), is_heard: false)
  behind
}

test "a window that missed a feeding by hand can't give a second, or bring it back" {
  set_time_limit(120s)
  deed = each(Deed.by_hand, Deed.feed, Deed.aim, Deed.rehome, Deed.swap, Deed.decline)
  behind = open_behind(0)
  carry_out(deed, behind)
  expect behind.is_visible("Today's feeding by hand is used.")
  tank = read_save(behind).tank
  expect tank.food.is_hand_feeding_used
    and tank.food.released == (if deed == :feed { 60 } else { 30 })
  dot = tank.jellies.first_where(jelly => jelly.id == 4) else panic("Dot has gone")
  expect tank.food.floating[..30].all(speck => speck.position.distance_to(dot.center) <= 0.2)
}

test "a window that missed the eighth pinch going by hand can't release a ninth" {
  behind = open_behind(7)
  behind.click("Release a pinch from A")
  expect ledger(behind) == [240, 0, 0] and read_save(behind).tank.food.is_hand_feeding_used
}

fn meals_of_opal(tab: BrowserTab) -> Text? {
  tab.attribute(css(".roster li:first-child .meals"), "aria-label")
}

fn run_until_opal_is_full(tab: BrowserTab) {
  for button in ["Feed Opal by hand", "Real time"] { tab.click(button) }
  expect becomes_true(20s, () => meals_of_opal(tab) == "has eaten 10 of 10")
}

// What can happen to a second window while it's paused.
type Fate = closed | hidden | reloaded | pinch | left_alone

fn meet(fate: Fate, tab: BrowserTab) {
  match fate {
    :closed => tab.close()
    :hidden => tab.hide()
    :reloaded => tab.reload()
    :pinch => tab.click("Release a pinch from A")
    :left_alone => wait(2m)
  }
}

test "after a pause both windows show the meals, and nothing in the second takes them back" {
  set_time_limit(120s)
  fate = each(Fate.all)
  (first, second) = (open_tank(is_still: true), open_tank(is_still: true))
  run_until_opal_is_full(first)
  first.click("Pause")
  for tab in [first, second] { tab.set_frame_rate(1) }
  wait(1s)
  expect meals_of_opal(second) == "has eaten 10 of 10" and ledger(second) == ledger(first)
  meet(fate, second)
  expect meals_of_opal(first) == "has eaten 10 of 10"
  pass_night(if fate is :closed | :hidden { first } else { second })
  expect first.is_visible("69 mm adult") and roster(first).has("Iris")
}

test "closing a second window doesn't mend a tear" {
  set_time_limit(120s)
  (first, second) = (open_tank(is_still: true), open_tank(is_still: true))
  set_inlets(first, [(70, 10); 3])
  first.click("Real time")
  tears = css(".roster li:first-child .torn")
  expect becomes_true(20s, () => first.count(tears) == 1)
  first.click("Pause")
  second.close()
  expect first.texts(tears) == ["4 torn"]
  first.reload()
  expect first.texts(tears) == ["4 torn"]
}

type Happening = meal | tear

// The fourth day of a full tank, a moment before Prism eats or the last jelly is knocked.
fn on_the_verge(happening: Happening) -> Aquarium {
  var verge = Aquarium { ..full_aquarium(), day: 4 }, dice = random.new(1)
  if happening == :tear {
    expect verge.tank.rehome(11)
    verge.tank.add(Condition { length: 50 }, Vector { y: 1.0 }, 3.1)
    return verge
  }

  expect verge.tank.feed_by_hand(1, edit dice)
  used = `"is_hand_feeding_used":`
  json.decode<Aquarium>(json.encode(verge).replace("{used}true", "{used}false"))
}

// The meals that a window shows, and the torn jellies besides Wisp. A night moves meals to the
// diary.
fn meals_and_tears(tab: BrowserTab) -> Int {
  diary = read_save(tab).diary
  ledger(tab)[1] + diary.sum(entry => entry.eaten) + tab.count(css(".resident .torn")) - 1
}

test "whatever is done in a paused window, a running one keeps what has only just happened" {
  set_time_limit(120s)
  deed = each(Deed.all.filter(deed => deed != :start_over))
  happening = if deed == :feed { each(Happening.all) } else { :meal }
  running = open_tank(saved: on_the_verge(happening), is_still: true)
  paused = open_tank(is_still: true)
  paused.set_frame_rate(1)
  running.click("Real time")
  wait(500ms)
  before = meals_and_tears(running)
  expect before > 0
  carry_out(deed, paused)
  expect meals_and_tears(running) >= before and meals_and_tears(paused) >= before
}

// The ways in which a window comes to save.
type Prompt = deed | lights_out | hiding | time_away

test "whatever is done in a paused window that missed a meal or a tear, it isn't taken back" {
  set_time_limit(120s)
  prompt = each(Prompt.all)
  happening = if prompt == :deed { each(Happening.all) } else { :meal }
  var ahead = Aquarium { ..on_the_verge(happening), seen_at: Clock.now() }, dice = random.new(1)
  behind = open_tank(saved: ahead, is_still: true)
  behind.set_frame_rate(1)
  if prompt == :time_away { behind.hide() }
  ahead.tank.advance(0.1, edit dice)
  write_save(behind, json.encode(ahead), is_heard: false)
  match prompt {
    :deed => carry_out(:aim, behind)
    :lights_out => pass_night(behind)
    :hiding => behind.hide()
    :time_away => {
      wait(61m)
      behind.show()
      wait(2s)
    }
  }

  behind.reload()
  expect meals_and_tears(behind) > 0
  expect behind.texts(css("#day")) == [if prompt is :deed | :hiding { "Day 4" } else { "Day 5" }]
}

test "a pause by the key shows in another window too, though there has only been drifting" {
  set_time_limit(120s)
  (first, second) = (open_tank(is_still: true), open_tank(is_still: true))
  first.press("p")
  wait(1s)
  first.press("p")
  paused = read_save(first).tank
  expect paused != Aquarium().tank and tank_in(second) == paused and tank_in(first) == paused
}

test "two running windows come to the same meals, and neither count ever falls" {
  set_time_limit(120s)
  tabs = [open_tank(saved: on_the_verge(:meal), is_still: true), open_tank(is_still: true)]
  tabs[0].click("Real time")
  tabs[1].click("Four times as fast")
  var eaten = 0
  for _ in 0..6 {
    wait(250ms)
    expect ledger(tabs[0])[1] == ledger(tabs[1])[1] >= eaten
    eaten = ledger(tabs[0])[1]
  }

  expect eaten >= 10
}

fn lengths(tab: BrowserTab) -> List<Int> {
  tank_in(tab).jellies.map(jelly => Int(jelly.condition.length))
}

fn expect_untouched(tab: BrowserTab) {
  expect tab.texts(css("#day")) == ["Day 1"] and tab.count(css(".toast")) == 0
  expect lengths(tab) == [66, 57, 48, 24, 18]
  tab.click("Diary")
  expect tab.has_text(css(".residents"), "Nothing yet.")
}

test "a tank that's started while the lights fade in another window keeps its first day" {
  set_time_limit(120s)
  is_first_closed = each(false, true)
  (first, second) = (open_tank(is_still: true), open_tank(is_still: true))
  for tab in [first, second] { tab.set_frame_rate(1) }
  ask_for_new_tank(second)
  first.click("Lights out")
  wait(1s)
  second.click("Start over")
  if is_first_closed { first.close() }
  wait(10s)
  if not is_first_closed { expect_untouched(first) }
  expect_untouched(second)
  pass_night(second)
  expect second.texts(css("#day")) == ["Day 2"] and lengths(second) == [65, 56, 47, 23, 17]
}

// What another window may do in the dark, and how many nights this one's Lights out then passes.
table Meanwhile | nights: Int {
  aims          | 1
  ends_the_day  | 0
  starts_over   | 0
}

test "whatever is saved while the lights fade, a night passes only for that tank on that day" {
  set_time_limit(120s)
  (meanwhile, is_heard) = (each(Meanwhile.all), each(true, false))
  var other = Aquarium { ..Aquarium(), day: if is_heard { 1 } else { 4 } }
  tab = open_tank(saved: other, is_still: true)
  tab.set_frame_rate(1)
  tab.click("Lights out")
  match meanwhile {
    :aims => other.tank.inlets[0].flow = 7
    :ends_the_day => other.pass_night()
    :starts_over => other.tank_number += 1
  }

  other.deeds += 1
  write_save(tab, json.encode(other), is_heard: is_heard)
  wait(2100ms)
  expect tab.is_visible("The night passes…") == (meanwhile != :starts_over)
  wait(3s)
  for _ in 0..meanwhile.nights { other.pass_night() }
  expect tab.texts(css("#day")) == ["Day {other.day}"] and tank_in(tab) == other.tank
  expect tab.count(css(".toast")) == (if meanwhile == :starts_over { 0 } else { 1 })
}

test "a window that missed what the keeper did can still start over" {
  behind = open_tank(is_still: true)
  ahead = Aquarium { ..full_aquarium(), deeds: 5 }
  write_save(behind, json.encode(ahead), is_heard: false)
  carry_out(:start_over, behind)
  behind.reload()
  expect_untouched(behind)
}
