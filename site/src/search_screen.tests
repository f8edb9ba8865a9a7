import test_tabs { BrowserTab, css }

import ./city
import ./helpers { find, number_in, open_round, tap_cell, tap_door, words }

with test_tabs

fn wanted(tab: BrowserTab) -> Int { number_in(words(tab, ".address")) }

test "the first morning's letters go to the doors that have their numbers" {
  tab = open_round("First morning")
  for letter in 1..=3 {
    expect words(tab, ".tally") == "Letter {letter} of 3 · 0 wrong doors"
    house = wanted(tab)
    expect words(tab, ".postcode li") == "{Char("ABCD"[house / 4])} {Char("ABCD"[house % 4])}"
    recipient = words(tab, ".recipient")

    // Knocking again isn't a wrong door for the next letter.
    find(tab, house)
    tap_door(tab, house)
    expect words(tab, ".doorstep strong") == recipient
      and words(tab, ".remark") == "“For me? Thank you!”"
  }

  expect words(tab, ".result p") == "You delivered 3 letters, and knocked at 0 wrong doors."
  expect tab.count(css(".result .earned")) == 3
}

test "a wrong door gives its own postcode, and doesn't take the letter" {
  tab = open_round("First morning")
  house = wanted(tab)
  tap_cell(tab, if house == 14 { 3 } else { 2 }, 0, 4)
  expect words(tab, ".remark")
    == "“Not for me, sorry. My postcode is D {if house == 14 { "D" } else { "C" }}.”"

  // This house is faded, since it's off the beat.
  helpers.tap_at(tab, 860.0, 100.0)
  expect words(tab, ".tally") == "Letter 1 of 3 · 1 wrong door" and wanted(tab) == house
}

test "the postcode lights up on the right track, and a wrong turn can be taken back" {
  tab = open_round("The Old Town")
  plot = city.plot_of(wanted(tab))
  expect tab.count(css(".postcode li")) == 5 and tab.count(css(".known")) == 0
  tap_cell(tab, plot.x, plot.y, 32)
  expect tab.count(css(".known")) == 1 and tab.count(css(".choosing:nth-child(2)")) == 1

  tap_cell(tab, 15 - plot.x % 16, plot.y % 16, 16)
  expect tab.count(css(".known")) == 1 and tab.count(css(".choosing:nth-child(3)")) == 1
  tab.click(css(".primary", text: "Back on track"))
  expect tab.count(css(".primary")) == 0
  tap_cell(tab, plot.x % 16, plot.y % 16, 16)
  expect tab.count(css(".known")) == 2
}

test "a smudged letter is delivered by asking its neighbor" {
  tab = open_round("Rainy day")
  find(tab, wanted(tab))
  expect words(tab, ".remark") == "“That's for my neighbor.”"
  expect words(tab, ".gossip").contains("is {words(tab, ".recipient")} at")
  tap_door(tab, number_in(words(tab, ".gossip")))
  expect words(tab, ".tally") == "Letter 2 of 2 · 0 wrong doors"
}

test "the first pen pal points the way to the second" {
  tab = open_round("Pen pals")
  find(tab, wanted(tab))
  expect number_in(words(tab, ".gossip")) == wanted(tab)
  tap_door(tab, wanted(tab))
  expect tab.count(css(".result .earned")) == 3
}

test "at night, only a knock shows a number or lights the postcode" {
  tab = open_round("Lights out")
  next_door = wanted(tab) ^ 1
  plot = city.plot_of(next_door)
  expect tab.count(css(".sign")) == 0
  tap_cell(tab, plot.x % 8, plot.y % 8, 8)
  expect tab.count(css(".door-number")) == 0 and tab.count(css(".known")) == 0
  tap_cell(tab, plot.x % 4, plot.y % 4, 4)
  expect words(tab, ".door-number") == "{next_door}" and tab.count(css(".known")) == 2
}

// The beat is Nos. 192 to 255. The street comes up into it from No. 191, at its south-east corner.
test "at night, the lantern hangs where the street comes in" {
  tab = open_round("Lights out")
  expect tab.attribute(css(".lantern"), each("cx", "cy"))?.to_float()?.round() == some(800.0)

  // The street comes into quarter D, which is in the north-east, at its north-west corner.
  tap_cell(tab, 1, 0, 2)
  expect tab.attribute(css(".lantern"), "cx") == "0" and tab.attribute(css(".lantern"), "cy") == "0"
}
