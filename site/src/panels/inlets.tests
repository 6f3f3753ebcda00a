import test_tabs { BrowserTab, css, role, wait }
import ../helpers { ledger, open_tank, readings, save_text }
import ../rules/vector { Vector }

with test_tabs

test "each inlet has its own settings" {
  tab = open_tank()
  tab.click(role(:tab, "C"))
  expect readings(tab) == ["4 of 10", "70° clockwise", "300° from the top"]
  tab.type("Flow", "0")
  tab.type("Aim", "-25")
  tab.type("Place", "200")
  expect readings(tab) == ["shut", "25° counterclockwise", "200° from the top"]
  tab.click(role(:tab, "A"))
  tab.type("Aim", "0")
  expect readings(tab) == ["4 of 10", "at the middle", "60° from the top"]
  tab.click(role(:tab, "C"))
  expect [tab.value("Flow"), tab.value("Aim"), tab.value("Place")] == ["0", "-25", "200"]
}

// How many specks of a pinch the drain takes, with A aimed at it from close by and the rest shut.
fn filtered_from(letter: Str) -> Int {
  tab = open_tank()
  for shut in ["C", "B", "A"] {
    tab.click(role(:tab, shut))
    tab.type("Flow", "0")
  }

  tab.type("Place", "25")
  tab.type("Aim", "-80")
  tab.type("Flow", "2")
  tab.click(role(:tab, letter))
  tab.click("Release a pinch from {letter}")
  wait(20s)
  ledger(tab)[2]
}

test "most of a pinch that's aimed at the drain is wasted" { expect filtered_from("A") > 15 }

test "food comes from the chosen inlet" { expect filtered_from("B") == 0 }

const as_it_began: List<Text> = ["4 of 10", "45° clockwise", "60° from the top"]

fn thumbs(tab: BrowserTab) -> List<Text> { ["Flow", "Aim", "Place"].map(label => tab.value(label)) }

fn scrolled(tab: BrowserTab) -> F64 { -tab.bounding_box(css("main")).y }

// Leaves room to scroll on either way.
fn scroll_to_sliders(tab: BrowserTab) {
  tab.scroll_by(css("main"), 0.0, 300.0 - scrolled(tab))
  expect scrolled(tab) == 300.0
}

fn open_phone() -> BrowserTab {
  tab = open_tank(has_touch: true, is_still: true)
  tab.resize(390, 760)
  scroll_to_sliders(tab)
  tab
}

// A slider's line is this many pixels below its top. It's 358 long, and 16 from the screen's edge.
const line = 12.0

test "a swipe that begins on a slider scrolls the page, and leaves the inlet as it was" {
  set_time_limit(120s)
  (slider, down) = each(("Aim", -150.0), ("Flow", -150.0), ("Place", 150.0))
  tab = open_phone()
  tab.finger_down(slider, 24.0, line)
  tab.finger_move(slider, 24.0, line + down)
  tab.finger_up()
  expect (300.0 - scrolled(tab)) / down > 0.5
  expect readings(tab) == as_it_began and thumbs(tab) == ["4", "45", "60"]
  tab.reload()
  expect readings(tab) == as_it_began
}

test "a sideways drag sets a slider as it goes, and doesn't scroll" {
  tab = open_phone()
  tab.finger_down("Aim", 275.0, line)
  tab.finger_move("Aim", 179.0, line)
  expect readings(tab)[1] == "at the middle"
  tab.finger_up()
  expect readings(tab) == ["4 of 10", "at the middle", "60° from the top"]
  expect scrolled(tab) == 300.0
}

test "a tap, the mouse and the keys each set a slider, even straight after a scroll" {
  set_time_limit(120s)
  tab = open_phone()
  tab.finger_down("Aim", 24.0, line)
  tab.finger_move("Aim", 24.0, line - 50.0)
  tab.finger_up()
  (means, aim) =
    each(("tap", "at the middle"), ("mouse", "at the middle"), ("key", "46° clockwise"))
  match means {
    "tap" => tab.tap("Aim")
    "mouse" => tab.click("Aim")
    else => tab.press_in("Aim", "right")
  }

  expect readings(tab) == ["4 of 10", aim, "60° from the top"]
}

test "a drag that the browser takes over is undone" {
  tab = open_phone()
  tab.finger_down("Aim", 275.0, line)
  tab.finger_move("Aim", 179.0, line)
  tab.cancel_touch()
  expect readings(tab) == as_it_began and thumbs(tab) == ["4", "45", "60"]
}

test "a second finger that lands on a slider during a scroll sets nothing" {
  tab = open_phone()
  tab.finger_down(css("#pinches"), 5.0, 5.0)
  tab.finger_move(css("#pinches"), 5.0, -45.0)
  tab.finger_down("Aim", 24.0, line, finger: 2)
  for finger in [2, 1] { tab.finger_up(finger: finger) }
  expect scrolled(tab) > 300.0 and readings(tab) == as_it_began and thumbs(tab) == ["4", "45", "60"]
}

// Any touch at all: it's the page that says whether it was a scroll. The save is compared too, so
// an inlet can't be changed and then put back.
test "wherever a finger lands and whichever way it goes, it never both scrolls and sets an inlet" {
  set_time_limit(120s)
  knob = css(".knob[data-inlet=B]")
  target = each("Flow", "Aim", "Place", css(".slider:nth-child(2)"), knob)
  tab = open_phone()
  var scrolls = 0
  for turn in 0..16 {
    scroll_to_sliders(tab)
    (before, saved) = (thumbs(tab), save_text(tab))
    box = tab.bounding_box(target)
    start = Vector { x: box.x + box.width * (0.1 + F64(turn) / 20.0), y: box.y + box.height / 2.0 }
    end = start + Vector.toward((22.5 * F64(turn)).to_radians()) * 40.0
    tab.finger_down(css("main"), start.x, start.y + 300.0)
    tab.finger_move(css("main"), end.x, end.y + 300.0)
    tab.finger_up()
    if scrolled(tab) == 300.0 { continue }
    scrolls += 1
    expect thumbs(tab) == before and save_text(tab) == saved
  }

  expect (scrolls >= 6) == (target != knob)
}
