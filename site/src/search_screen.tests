import test_tabs { BrowserTab, css }

import ./helpers { find, number_in, open_game, tap_cell, tap_door, words }

with test_tabs

fn wanted(tab: BrowserTab) -> Int { number_in(words(tab, ".address")) }

test "the first morning's letters go to the doors that have their numbers" {
  tab = open_game()
  tab.click("First morning")
  for letter in 1..=3 {
    expect words(tab, ".tally") == "Letter {letter} of 3 · 0 wrong doors"
    house = wanted(tab)
    expect words(tab, ".postcode li") == "{Char("ABCD"[house / 4])} {Char("ABCD"[house % 4])}"
    recipient = words(tab, ".recipient")

    // The second tap is the other half of a double click.
    find(tab, house)
    tap_door(tab, house)
    expect words(tab, ".doorstep strong") == recipient
      and words(tab, ".remark") == "“For me? Thank you!”"
  }

  expect words(tab, ".result p") == "You delivered 3 letters, and knocked at 0 wrong doors."
  expect tab.count(css(".result .earned")) == 3
}

test "a wrong door gives its own postcode, and doesn't take the letter" {
  tab = open_game()
  tab.click("First morning")
  house = wanted(tab)
  tap_cell(tab, if house == 14 { 3 } else { 2 }, 0, 4)
  expect words(tab, ".remark")
    == "“Not for me, sorry. My postcode is D {if house == 14 { "D" } else { "C" }}.”"

  // This house is faded, since it's off the beat.
  helpers.tap_at(tab, 860.0, 100.0)
  expect words(tab, ".tally") == "Letter 1 of 3 · 1 wrong door" and wanted(tab) == house
}
