import test_tabs { css, wait }

import ./helpers { carrier_is_at, marker_for, open_round, pieces, read_errand, read_number, words }

with test_tabs

test "a footpath costs what its preview says, and can be undone in mid-stride" {
  tab = open_round("The long way round")
  errand = read_errand(tab)
  path = errand.paths[0]
  ends = [path.low, path.high].sorted_by(end => (end - errand.start).abs())
  steps = (ends[0] - errand.start).abs() + 1
  carrier = tab.attribute(css(".carrier"), "transform")

  tab.focus(marker_for(errand, :over_path(0)))
  expect words(tab, ".forecast b") == "{steps} steps" and pieces(tab, ".preview") == steps
  tab.set_reduced_motion(false)
  tab.press("enter")
  expect words(tab, ".yours") == "{steps}" and read_number(tab, ".position") == ends[1]

  wait(100ms)
  tab.click("Undo")
  expect words(tab, ".yours") == "0" and tab.is_disabled("Undo")
  expect tab.attribute(css(".carrier"), "transform") == carrier
}

test "the carrier isn't left behind if motion is turned off in mid-stride" {
  tab = open_round("The long way round")
  tab.focus(marker_for(read_errand(tab), :over_path(0)))
  tab.set_reduced_motion(false)
  tab.press("enter")
  wait(50ms)
  tab.set_reduced_motion(true)
  tab.press("enter")
  wait(2s)
  expect carrier_is_at(tab, read_number(tab, ".position"))
}
