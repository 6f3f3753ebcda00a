// The first day that README.md gives, step by step.
import test_tabs { css, wait }
import ./helpers { feed_everyone, open_tank, pass_night, set_inlets, start_over }

with test_tabs

test "README.md's first day runs as shown" {
  set_time_limit(120s)
  tab = open_tank()
  wait(3s)
  tab.press("p")
  start_over(tab)
  wait(1s)
  expect tab.texts(css(".forecast dd"))[..2] == ["drift through the food", "stranded in the middle"]
  set_inlets(tab, [(70, 5), (70, 5), (-20, 5)])
  wait(1s)
  expect tab.is_visible("20° counterclockwise")
    and tab.has_text(css(".advice"), "This suits everyone")
  tab.click("Real time")
  feed_everyone(tab)
  pass_night(tab)
  expect tab.is_visible(
    "Good morning. Iris hatched. Opal, Prism, Pip and Dot grew. 3 paddles mended."
  )
}
