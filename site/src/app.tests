import test_tabs { css, open_tab, role, wait }

with test_tabs

test "the page opens on a tank of five jellies" {
  tab = open_tab("/")
  wait(1s)
  expect tab.is_visible(role(:img, "A round tank with 5 comb jellies"))
}
