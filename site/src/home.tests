import test_tabs { css }

import ./helpers { choose_round, number_in, open_game, open_round, walk_to, words }

with test_tabs

test "a round has new letters each time" {
  tab = open_round("Pen pals")
  address = words(tab, ".address")
  tab.click("All rounds")
  choose_round(tab, "Pen pals")
  expect words(tab, ".address") != address
}

test "stars that were saved for the first ten rounds are kept, and round 11 comes next" {
  names = "first_morning old_town rainy_day lights_out pen_pals garden_gates long_way_round dead_of_night four_corners postmaster"
  tab = open_game()
  tab.store(:local, "longest-street", `{"stars":{"` + names.replace(" ", `":2,"`) + `":2}}`)
  tab.reload()
  expect tab.count(css(".earned")) == 20
  tab.click("Start round 11")
  expect words(tab, "h1") == "Ask your way"
}

test "the last round ends on the first screen, which then has no round to offer" {
  set_time_limit(120s)
  tab = open_game()
  saved = Round.all[..11].map(round => `"` + round.name + `":2`).join(",")
  tab.store(:local, "longest-street", `{"stars":{` + saved + `}}`)
  expect tab.is_visible("Start round 12")

  tab.visit("/?round=12&deal=77")
  for letter in tab.texts(css(".bag b")) { walk_to(tab, number_in(letter)) }
  expect words(tab, ".yours") == "5,726,623,119" and tab.count(css(".result .earned")) == 1
  expect not tab.is_visible("Next round")

  tab.click("Hang up your bag")
  expect words(tab, "h1") == "The Longest Street" and tab.address() == "/"
  expect tab.count(css(".rounds li:nth-child(12) .earned")) == 1
  expect not tab.has_text(css(".desk"), "Start round")
}
