import test_tabs { BoundingBox, BrowserTab, css, role, wait }

import ./helpers {
  find, is_readable, open_game, read_number, tap_cell, tap_door, tap_on, the_map, upright_screens,
  words,
}

with test_tabs

fn open_stroll() -> BrowserTab {
  tab = open_game()
  tab.click("Explore")
  tab
}

fn go_to(tab: BrowserTab, number: Str) {
  tab.type("Visit any house", number)
  tab.click("Go")
}

test "the neighbor that a resident names is the one who answers next door" {
  tab = open_stroll()
  tab.click("The farthest neighbors")
  gossip = words(tab, ".gossip")
  expect words(tab, ".gap") == "By the street, they're 3,579,139,413 doors apart."
  expect tab.attribute(css(".door-mark path"), "transform") == "matrix(1 0 0 1 0 0)"

  tap_cell(tab, 3, 2, 5)
  expect words(tab, ".doorstep .muted") == "No. 3,937,053,354"
  expect gossip.contains("to the east, is {words(tab, ".doorstep strong")} at No. 3,937,053,354.")
}

test "on every side, the arrow leads from the ringed house to the neighbor in the hint" {
  tab = open_stroll()
  for (house, side, neighbor) in [
    (58, "north", 5), (1, "east", 14), (5, "south", 58), (13, "west", 2),
  ] {
    go_to(tab, "{house}")
    expect words(tab, ".gossip").contains("to the {side},")
      and read_number(tab, ".gossip") == neighbor
    tap_on(tab, css(".door-mark circle"))
    expect words(tab, ".doorstep .muted") == "No. {house}"
    tap_on(tab, css(".door-mark path"))
    expect words(tab, ".doorstep .muted") == "No. {neighbor}"
  }
}

test "the house in the corner has no neighbor to tell of" {
  tab = open_stroll()
  tab.click("The quiet corner")
  expect words(tab, ".gossip") == "“Nobody lives over my back fence. The city ends there.”"
  expect tab.count(css(".door-mark circle")) == 1 and tab.count(css(".door-mark path")) == 0
}

test "a number that isn't on the street is refused, until a good one is typed" {
  tab = open_stroll()
  go_to(tab, "4294967296")
  expect tab.is_visible(role(:alert)) and tab.count(css(".doorstep")) == 0
  go_to(tab, "5")
  expect not tab.is_visible(role(:alert))
  expect words(tab, ".gossip").contains("to the south")
    and words(tab, ".gossip").contains("No. 58.")
  expect tab.attribute(css(".door-mark path"), "transform") == "matrix(0 1 -1 0 0 0)"
}

test "the fold guide follows the district on the screen" {
  tab = open_stroll()
  expect words(tab, ".fold span")
    == "The street comes in at the north-west, and goes round counterclockwise."
  tap_cell(tab, 1, 0, 2)
  expect words(tab, ".fold span")
    == "The street comes in at the south-east, and goes round clockwise."
  expect tab.attribute(css(".fold polyline"), "points") == "75,75 25,75 25,25 75,25"
  for (letter, x, y) in [
    ("A", "75", "80"), ("B", "25", "80"), ("C", "25", "30"), ("D", "75", "30"),
  ] {
    label = css(".fold text", text: letter)
    expect tab.attribute(label, "x") == x and tab.attribute(label, "y") == y
  }
}

// A click fails if something else is drawn over its target.
test "on a phone, an arrow to the north isn't hidden" {
  tab = open_stroll()
  tab.resize(375, 560)
  go_to(tab, "13994")
  tab.click(css(".door-mark path"))
  expect words(tab, ".doorstep .muted") == "No. 2,389"
}

test "on any screen and every side, nothing covers the arrow, and it leaves the numbers clear" {
  set_time_limit(120s)
  tab = open_stroll()
  (width, height) = each((320, 480), (667, 280), (1280, 800))
  tab.resize(width, height)
  for (house, neighbor) in [(58, 5), (1, 14), (5, 58), (13, 2)] {
    go_to(tab, "{house}")
    arrow = tab.bounding_box(css(".door-mark path"))
    for plate in tab.bounding_boxes(css(".door-number")) {
      midline = BoundingBox { ..plate, y: plate.y + plate.height / 2.0, height: 1.0 }
      expect not arrow.overlaps(midline)
    }

    tab.click(css(".door-mark path"))
    expect words(tab, ".doorstep .muted") == "No. {neighbor}"
  }
}

test "a knock between rounds is answered" {
  tab = open_game()
  find(tab, 1_234_567_890)
  expect words(tab, ".doorstep .muted") == "No. 1,234,567,890"
}

test "a second knock at the same door is answered, after a look at the rounds" {
  tab = open_stroll()
  go_to(tab, "5")
  tab.click("Your rounds")
  tap_door(tab, 5)
  expect words(tab, ".doorstep .muted") == "No. 5"
}

test "every knock is answered, whichever tab is open and whichever door came before" {
  set_time_limit(120s)
  tab = open_stroll()
  go_to(tab, "7")
  for open in ["Explore", "Your rounds"] {
    for house in [7, 7, 8, 8, 7] {
      tab.click(open)
      expect tab.is_visible(css(".rounds")) == (open == "Your rounds")
      tap_door(tab, house)
      expect words(tab, ".doorstep .muted") == "No. {house}"
    }
  }

  // After a round, the desk starts afresh.
  tab.click("Start round 1")
  tab.click("All rounds")
  expect tab.is_visible(css(".rounds")) and tab.count(css(".door-mark")) == 0
}

test "a number can be typed as people write it" {
  set_time_limit(120s)
  tab = open_stroll()
  for (typed, house) in [
    ("No. 12", "12"), ("13994", "13,994"), ("no12", "12"), ("13 994", "13,994"), (" 012 ", "12"),
    ("No.\u{a0}13,994", "13,994"), ("NO. 4,294,967,295", "4,294,967,295"),
  ] {
    go_to(tab, typed)
    expect words(tab, ".doorstep .muted") == "No. {house}" and not tab.is_visible(role(:alert))
    expect tab.is_visible(css(".door-number", text: house))
  }
}

test "a number that's badly written is refused, and the map stays where it is" {
  set_time_limit(120s)
  tab = open_stroll()
  for typed in [
    "1,5", "12,34", "1 5", ",7,", "1234,567", "1,234 567", "No.", "1.5", "No. 4,294,967,296",
  ] {
    go_to(tab, "58")
    before = tab.bounding_box(css(".door-number", text: "58"))
    go_to(tab, typed)
    expect tab.is_visible(role(:alert)) and words(tab, ".doorstep .muted") == "No. 58"
    expect tab.bounding_box(css(".door-number", text: "58")) == before
  }
}

// An answer slides into place as it arrives.
fn expect_answer(tab: BrowserTab, parts: [Text]) {
  wait(400ms)
  for part in parts { expect words(tab, ".doorstep").contains(part) }
  expect is_readable(tab, css(".doorstep"))
}

// Scrolls no farther down the desk than it takes to see something.
fn scroll_to_foot(tab: BrowserTab, target: Str) {
  (desk, box) = (tab.bounding_box(css(".desk")), tab.bounding_box(target))
  tab.scroll_by(css(".desk"), 0.0, (box.y + box.height - desk.y - desk.height).ceil())
}

test "on a phone, a knock on the first screen is answered in view" {
  set_time_limit(120s)
  tab = open_game(window: (375, each(560, 667)), has_touch: true)
  while tab.count(css(".sign")) > 0 { tap_on(tab, css(".sign .first", text: "0")) }
  tap_door(tab, 2)
  expect_answer(tab, ["Bea Rao", "No. 2", "to the east, is Emmy Santos at No. 13.", "11 doors"])
  tab.scroll_by(css(".desk"), 0.0, -1000.0)
  tap_door(tab, 13)
  expect_answer(tab, ["Emmy Santos", "No. 13", "to the west, is Bea Rao at No. 2.", "11 doors"])
}

test "on a phone, a typed number and a sight are answered in view, and keep the focus" {
  set_time_limit(120s)
  tab = open_game(window: (375, 560), has_touch: true)
  tab.click("Explore")
  tab.type("Visit any house", "357913941")
  scroll_to_foot(tab, "Go")
  tab.press("enter")
  expect_answer(tab, ["Hugo Haddad", "No. 3,937,053,354", "3,579,139,413 doors"])
  expect tab.is_focused("Visit any house")
  tab.click("The end of the street")
  expect_answer(tab, ["No. 4,294,967,295"])
  expect tab.is_focused("The end of the street")
}

// Every way to call at a house between rounds.
type Call = knock | knock_from_the_list | knock_by_key | go | sight

// Each call is at the same house as the last, whose resident has the longest numbers to tell of.
test "on any upright screen, every call is answered in view, and leaves the map and the focus be" {
  set_time_limit(120s)
  call = Call.all[each(0..Call.all.size)]
  tab = open_game(window: (375, 560), has_touch: true)
  tab.click("Explore")
  go_to(tab, "3937053354")
  for (width, height) in upright_screens {
    tab.resize(width, height)
    map = tab.bounding_box(the_map())
    for scrolled in [-2000.0, 2000.0] {
      if call == :knock_from_the_list { tab.click("Your rounds") }
      focused = match call {
        :go => "Go"
        :sight => "The farthest neighbors"
        else => the_map()
      }

      tab.focus(focused)
      tab.scroll_by(css(".desk"), 0.0, scrolled)
      if call is :knock | :knock_from_the_list {
        tap_door(tab, 3_937_053_354)
      } else {
        tab.press("enter")
      }

      expect_answer(tab, ["3,937,053,354", "357,913,941"])
      expect tab.is_focused(focused) and tab.bounding_box(the_map()) == map
      expect not tab.bounding_box(css(".desk")).overlaps(map)
    }
  }
}

test "on a phone, a refusal of a number is in view too" {
  set_time_limit(120s)
  tab = open_game(window: (375, 560), has_touch: true)
  tab.click("Explore")
  tab.type("Visit any house", "1,5")
  scroll_to_foot(tab, "Go")
  tab.press("enter")
  expect is_readable(tab, role(:alert)) and is_readable(tab, "Visit any house")
}
