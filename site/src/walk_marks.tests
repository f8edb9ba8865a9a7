import test_tabs { css }

import ./helpers { open_round, tap_on, words }

with test_tabs

// They're counted from 1, with the letters before the footpaths.
fn marker(number: Int) -> Text { css(":nth-child({number} of .marker)") }

test "the map's keys still work after a click on a footpath" {
  tab = open_round("The long way round")
  tap_on(tab, marker(6))
  tab.press("+")
  expect words(tab, ".controls b") == "9"
}
