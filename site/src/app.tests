import test_tabs { css }

import ./helpers { open_game, open_round, the_map }

with test_tabs

test "on a phone, nothing spills sideways or covers the map" {
  tab = open_round(each("Pen pals", "Postmaster general"))
  tab.resize(360, 720)
  expect not tab.overflows_horizontally(css("html"))
    and not tab.overflows_horizontally(css(".desk"))
  expect not tab.bounding_box("Zoom in").overlaps(tab.bounding_box(the_map()))
}

test "the focus goes to the map for a round, and back to the desk after it" {
  tab = open_round("First morning")
  expect tab.is_focused(the_map())
  tab.click("All rounds")
  expect tab.is_focused(css(".desk"))
}

test "clicking about at random breaks nothing" {
  set_time_limit(120s)
  open_game().run_random_steps(80)
}
