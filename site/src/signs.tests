import test_tabs { css, wait }

import ./helpers { open_game, open_round, read_number, spot_on, tap_at, the_map, words, written }

with test_tabs

test "on a phone, a tap low on the right number delivers the letter" {
  tab = open_round("First morning")
  tab.resize(375, 560)
  wait(100ms)
  spot = spot_on(tab, css(".door-number", text: "{written(tab)}"), down: 0.85)
  tap_at(tab, spot.x, spot.y)
  expect words(tab, ".tally") == "Letter 2 of 3 · 0 wrong doors"
}

// A tap goes to the ground that's under it, so writing that spills over would send it astray.
test "on any screen and from any height, each sign and number stays in its own square" {
  set_time_limit(120s)
  tab = open_game()
  (width, height) = each((320, 480), (667, 280), (1280, 800))
  tab.resize(width, height)
  tab.click("Explore")
  for house in ["8", "4,000,000,000"] {
    tab.type("Visit any house", house)
    tab.click("Go")
    for _ in 0..12 {
      district = tab.bounding_box(css(".district-frame"))
      side = district.width / (if tab.count(css(".sign")) > 0 { 2.0 } else { 4.0 })
      for box in tab.bounding_boxes(css(".sign, .door-number")) {
        (x, y) = (box.x - district.x, box.y - district.y)
        expect (x / side).floor() == ((x + box.width) / side).floor()
        expect (y / side).floor() == ((y + box.height) / side).floor()
      }

      tab.scroll_by(the_map(), 0.0, 50.0)
    }

    // The map repeats itself at each doubling of the height, and this has been through one.
    expect tab.count(css(".sign")) > 0 and read_number(tab, ".controls b") > 12
  }
}
