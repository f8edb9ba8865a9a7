import test_tabs { BrowserTab, css }

import ./helpers { find, number_in, open_game, words }

with test_tabs

fn deliver_all(tab: BrowserTab) {
  while tab.count(css(".envelope")) > 0 { find(tab, number_in(words(tab, ".address"))) }
}

test "a round's best stars outlast a worse try, and a reload" {
  tab = open_game()
  tab.click("Start round 1")
  deliver_all(tab)
  tab.click("New letters")
  find(tab, 15 - number_in(words(tab, ".address")))
  deliver_all(tab)
  expect tab.count(css(".result .earned")) == 2
  tab.click("Next round")
  expect words(tab, "h1") == "The Old Town"

  tab.reload()
  expect tab.count(css(".rounds li:first-child .earned")) == 3 and tab.count(css(".earned")) == 3
  tab.click("Start round 2")
  expect words(tab, "h1") == "The Old Town"
}

test "a round that's left half done earns nothing" {
  tab = open_game()
  tab.click("Start round 1")
  find(tab, number_in(words(tab, ".address")))
  tab.click("All rounds")
  expect tab.count(css(".earned")) == 0 and tab.texts(css(".sign .last"))[1] == "to 4,294,967,295"
}

test "a knock between rounds is answered" {
  tab = open_game()
  find(tab, 1_234_567_890)
  expect words(tab, ".doorstep .muted") == "No. 1,234,567,890"
}
