import test_tabs { css, wait }

import ./helpers { number_in, open_round, tap_at, the_map, words }

with test_tabs

test "on a phone, a tap low on the right number delivers the letter" {
  tab = open_round("First morning")
  tab.resize(375, 560)
  wait(100ms)
  map = tab.bounding_box(the_map())
  plate = tab.bounding_box(css(".door-number", text: "{number_in(words(tab, ".address"))}"))
  tap_at(tab, plate.x + plate.width / 2.0 - map.x, plate.y + plate.height * 0.85 - map.y)
  expect words(tab, ".tally") == "Letter 2 of 3 · 0 wrong doors"
}
