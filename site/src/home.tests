import test_tabs { BrowserTab, css }

import ./helpers {
  choose_round, find, number_in, open_game, open_round, the_map, walk_to, words, written,
}

with test_tabs

fn deliver_all(tab: BrowserTab) {
  while tab.count(css(".envelope")) > 0 { find(tab, written(tab)) }
}

test "a round's best stars outlast a worse try, and a reload" {
  tab = open_game()
  tab.click("Start round 1")
  deliver_all(tab)
  tab.click("New letters")
  find(tab, 15 - written(tab))
  deliver_all(tab)
  expect tab.count(css(".result .earned")) == 2
  tab.click("Next round")
  expect words(tab, "h1") == "The Old Town"

  tab.reload()
  expect tab.count(css(".rounds li:first-child .earned")) == 3 and tab.count(css(".earned")) == 3
  tab.click("Start round 2")
  expect words(tab, "h1") == "The Old Town"
}

test "a round that's left half done earns nothing" {
  tab = open_game()
  tab.click("Start round 1")
  find(tab, written(tab))
  tab.click("All rounds")
  expect tab.count(css(".earned")) == 0 and tab.texts(css(".sign .last"))[1] == "to 4,294,967,295"
}

test "a knock between rounds is answered" {
  tab = open_game()
  find(tab, 1_234_567_890)
  expect words(tab, ".doorstep .muted") == "No. 1,234,567,890"
}

test "four wrong doors earn one star, and that's what is saved" {
  tab = open_game()
  tab.click("Start round 1")
  for ahead in 1..=4 { find(tab, (written(tab) + ahead) % 16) }
  deliver_all(tab)
  expect tab.count(css(".result .earned")) == 1
  tab.reload()
  expect tab.name_of(css(".rounds li:first-child .stars")) == "1 of 3 stars"
}

test "two tabs that play at the same time keep each other's stars" {
  set_time_limit(120s)
  (first, second) = (open_round("First morning"), open_round("First morning"))
  find(second, 15 - written(second))
  deliver_all(first)
  first.click("Next round")
  while first.count(css(".envelope")) > 0 {
    first.press_in(the_map(), "0")
    find(first, written(first))
  }

  deliver_all(second)
  expect second.count(css(".result .earned")) == 2
  second.reload()
  expect [1, 2, 3].map(row => second.count(css(".rounds li:nth-child({row}) .earned"))) == [3, 3, 0]
}

test "a round can be finished even if its stars can't be saved" {
  tab = open_game()
  tab.set_storage_full(true)
  tab.click("Start round 1")
  for _ in 0..3 { find(tab, written(tab)) }
  expect tab.count(css(".result .earned")) == 3
}

test "a round has new letters each time" {
  tab = open_round("Pen pals")
  address = words(tab, ".address")
  tab.click("All rounds")
  choose_round(tab, "Pen pals")
  expect words(tab, ".address") != address
}

test "stars that were saved for the first ten rounds are kept, and round 11 comes next" {
  names = "first_morning old_town rainy_day lights_out pen_pals garden_gates long_way_round dead_of_night four_corners postmaster"
  tab = open_game()
  tab.store(:local, "longest-street", `{"stars":{"` + names.replace(" ", `":2,"`) + `":2}}`)
  tab.reload()
  expect tab.count(css(".earned")) == 20
  tab.click("Start round 11")
  expect words(tab, "h1") == "Ask your way"
}

test "the last round ends on the first screen, which then has no round to offer" {
  set_time_limit(120s)
  tab = open_game()
  saved = Round.all[..11].map(round => `"` + round.name + `":2`).join(",")
  tab.store(:local, "longest-street", `{"stars":{` + saved + `}}`)
  expect tab.is_visible("Start round 12")

  tab.visit("/?round=12&deal=77")
  for letter in tab.texts(css(".bag b")) { walk_to(tab, number_in(letter)) }
  expect words(tab, ".yours") == "5,726,623,119" and tab.count(css(".result .earned")) == 1
  expect not tab.is_visible("Next round")

  tab.click("Hang up your bag")
  expect words(tab, "h1") == "The Longest Street" and tab.address() == "/"
  expect tab.count(css(".rounds li:nth-child(12) .earned")) == 1
  expect not tab.has_text(css(".desk"), "Start round")
}
