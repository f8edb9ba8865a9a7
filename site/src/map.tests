import test_tabs { css }

import ./helpers { open_game, pieces, tap_cell }

with test_tabs

test "twelve taps go from the whole city down to its houses" {
  tab = open_game()
  expect pieces(tab, ".street") == 256 and tab.count(css(".doors")) == 0
  for _ in 0..12 { tap_cell(tab, 0, 0, 2) }
  expect pieces(tab, ".doors") == 18 * 18

  tab.click("Show all")
  expect pieces(tab, ".street") == 256 and tab.is_disabled("Zoom out")
}
