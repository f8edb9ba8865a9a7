import test_tabs { BrowserTab, css }

import ./helpers {
  find, open_game, open_round, read_number, stars_by_round, the_map, walk_the_street, words,
  written,
}

with test_tabs

fn deliver_all(tab: BrowserTab) {
  while tab.count(css(".envelope")) > 0 { find(tab, written(tab)) }
}

test "a round's best stars outlast a worse try, and a reload" {
  tab = open_game()
  tab.click("Start round 1")
  deliver_all(tab)
  tab.click("New letters")
  find(tab, 15 - written(tab))
  deliver_all(tab)
  expect tab.count(css(".result .earned")) == 2
  tab.click("Next round")
  expect words(tab, "h1") == "The Old Town"

  tab.reload()
  expect tab.count(css(".rounds li:first-child .earned")) == 3 and tab.count(css(".earned")) == 3
  tab.click("Start round 2")
  expect words(tab, "h1") == "The Old Town"
}

test "a round that's left half done earns nothing" {
  tab = open_game()
  tab.click("Start round 1")
  find(tab, written(tab))
  tab.click("All rounds")
  expect tab.count(css(".earned")) == 0 and tab.texts(css(".sign .last"))[1] == "to 4,294,967,295"
}

test "four wrong doors earn one star, and that's what is saved" {
  tab = open_game()
  tab.click("Start round 1")
  for ahead in 1..=4 { find(tab, (written(tab) + ahead) % 16) }
  deliver_all(tab)
  expect tab.count(css(".result .earned")) == 1
  tab.reload()
  expect tab.name_of(css(".rounds li:first-child .stars")) == "1 of 3 stars"
}

test "two tabs that play at the same time keep each other's stars" {
  set_time_limit(120s)
  (first, second) = (open_round("First morning"), open_round("First morning"))
  find(second, 15 - written(second))
  deliver_all(first)
  first.click("Next round")
  while first.count(css(".envelope")) > 0 {
    first.press_in(the_map(), "0")
    find(first, written(first))
  }

  deliver_all(second)
  expect second.count(css(".result .earned")) == 2
  second.reload()
  expect [1, 2, 3].map(row => second.count(css(".rounds li:nth-child({row}) .earned"))) == [3, 3, 0]
}

test "a round can be finished even if its stars can't be saved" {
  tab = open_game()
  tab.set_storage_full(true)
  tab.click("Start round 1")
  for _ in 0..3 { find(tab, written(tab)) }
  expect tab.count(css(".result .earned")) == 3
}

test "a poor walk from a link leaves the best stars saved" {
  set_time_limit(120s)
  tab = open_game()
  tab.store(:local, "longest-street", `{"stars":{"four_corners":3}}`)
  tab.visit("/?round=9&deal=77")
  walk_the_street(tab)
  expect read_number(tab, ".yours") > 2 * read_number(tab, ".fewest")
  expect tab.count(css(".result .earned")) == 1
  tab.reload()
  tab.click("All rounds")
  expect stars_by_round(tab) == [0, 0, 0, 0, 0, 0, 0, 0, 3, 0, 0, 0]
}
