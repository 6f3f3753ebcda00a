// The keeper's deeds, for the tests that try every one. A new deed needs a row here.
import test_tabs { BrowserTab, css }
import ./helpers { ledger, open_letters, rehome, start_over, swap }

// The columns are what the page shows once it's been done on the fourth day of a full tank.
pub table Deed | day: Int | flow: Int | specks: Int | jellies: Int | berries: Int | letters: Int {
  aim          | 4        | 7         | 0           | 12           | 0            | 1
  feed         | 4        | 4         | 30          | 12           | 0            | 1
  by_hand      | 4        | 4         | 30          | 12           | 0            | 1
  lights_out   | 5        | 4         | 0           | 12           | 0            | 1
  rehome       | 4        | 4         | 0           | 11           | 0            | 1
  swap         | 4        | 4         | 0           | 12           | 1            | 0
  decline      | 4        | 4         | 0           | 12           | 0            | 0
  start_over   | 1        | 4         | 0           | 5            | 0            | 0
}

pub fn carry_out(deed: Deed, tab: BrowserTab) {
  match deed {
    :aim => tab.type("Flow", "7")
    :feed => tab.click("Release a pinch from A")
    :by_hand => tab.click("Feed Opal by hand")
    :lights_out => tab.click("Lights out")
    :rehome => rehome(tab, "Opal")
    :swap => swap(tab, "Opal")
    :decline => {
      open_letters(tab)
      for button in ["Decline", "Jellies, 12 of 12"] { tab.click(button) }
    }
    :start_over => start_over(tab)
  }
}

pub fn expect_done(deed: Deed, tab: BrowserTab) {
  expect tab.texts(css("#day")) == ["Day {deed.day}"] and tab.value("Flow") == "{deed.flow}"
  expect ledger(tab).sum() == deed.specks and tab.count(css(".resident")) == deed.jellies
  expect tab.count(css(".berry")) == deed.berries and tab.count(css(".waiting")) == deed.letters
  expect tab.is_visible("Today's feeding by hand is used.") == (deed == :by_hand)
}
