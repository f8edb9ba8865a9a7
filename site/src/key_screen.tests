import test_tabs { BrowserTab, css }

import ./city { Address }
import ./fences
import ./helpers {
  Dealt, across_the_city, asking, asking_errand, expect_readable, footpath, is_inside, is_readable,
  number_in, open_game, open_on_phone, open_round, read_number, spot_on, standing, tap_at, tap_on,
  the_map, upright_screens, walk_to, words,
}
import ./planner
import ./residents
import ./rounds { Round }
import ./sorting_office { ByChance, SortingOffice }
import ./walk { Errand }

with test_tabs

fn go_over_from(tab: BrowserTab, house: Int) {
  walk_to(tab, house)
  tab.click("Over the fence")
}

// Walks the shortest for the letters of `asking`.
fn walk_with_both_keys(tab: BrowserTab) {
  walk_to(tab, 378)
  expect standing(tab) == (378, 14, 2)
  tab.click("Over the fence")
  expect standing(tab) == (303, 15, 1)
  walk_to(tab, 308)
  expect standing(tab) == (308, 20, 1)
  tab.click("Show all")
  tap_on(tab, footpath(303, 378))
  expect standing(tab) == (378, 26, 1)
  walk_to(tab, 373)
  expect standing(tab) == (373, 31, 1)
  go_over_from(tab, 363)
  expect standing(tab) == (404, 42, 0)
  walk_to(tab, 418)
  expect words(tab, ".yours") == "56"
}

fn saved_stars() -> Int { open_game().count(css(".rounds li:nth-child(11) .earned")) }

test "a key is spent once for each footpath, and the shortest walk earns three stars"
    with SortingOffice = asking {
  set_time_limit(120s)
  tab = open_round("Ask your way")
  expect words(tab, ".fewest") == "56" and standing(tab) == (392, 0, 2)
  expect tab.texts(css(".bag b")) == ["308", "373", "418"]
  expect tab.texts(css(".bag .tag + span")) == asking.letters.map(residents.name_at)
  expect tab.count(css(".sign")) == 4 and tab.count(css(".pin, .marker, .postcode")) == 0
  expect not tab.is_visible("Back on track")

  walk_with_both_keys(tab)
  expect words(tab, ".result p")
    == "Nobody could do it in fewer. By the street alone, it takes 136 steps."
  expect saved_stars() == 3
}

test "a door that's passed keeps its letter in the bag, and stays unmarked"
    with SortingOffice = asking {
  set_time_limit(120s)
  tab = open_round("Ask your way")
  walk_to(tab, 308)
  expect standing(tab) == (308, 84, 2) and words(tab, ".remark") == "“For me? Thank you!”"
  walk_to(tab, 418)
  expect standing(tab) == (418, 194, 2)
  expect tab.texts(css(".bag .tag")) == ["✓", "2", "✓"] and tab.texts(css(".pin")) == ["✓", "✓"]
  walk_to(tab, 373)
  expect words(tab, ".yours") == "239" and tab.count(css(".result .earned")) == 1

  walk_to(tab, 378)
  expect words(tab, ".yours") == "239" and words(tab, ".doorstep .muted") == "No. 373"
  expect not tab.is_visible("Over the fence")
}

test "the button follows the hint, and the marker leads back for nothing"
    with SortingOffice = asking {
  set_time_limit(120s)
  tab = open_round("Ask your way")
  for (house, neighbor, why) in [
    (267, 286, "under 20 doors away"),
    (272, 197, "outside the round"),
  ] {
    walk_to(tab, house)
    expect read_number(tab, ".gossip") == neighbor and tab.is_disabled("Over the fence")
    expect words(tab, "#fence-note") == "That neighbor is {why}."
  }

  go_over_from(tab, 287)
  expect standing(tab) == (266, 146, 1) and read_number(tab, ".gossip") == 309
  tab.click("Over the fence")
  expect standing(tab) == (309, 147, 0)
  tab.click("Undo")
  tap_on(tab, footpath(266, 287))
  expect standing(tab) == (287, 147, 1)
}

test "an open footpath needs no key, and an undo gives its key back" with SortingOffice = asking {
  set_time_limit(120s)
  tab = open_round("Ask your way")
  for house in [378, 363] { go_over_from(tab, house) }
  expect standing(tab) == (404, 76, 0)
  walk_to(tab, 403)
  expect tab.is_disabled("Over the fence")
    and words(tab, "#fence-note") == "You have no key for this fence."
  go_over_from(tab, 404)
  expect standing(tab) == (363, 79, 0)
    and words(tab, "#fence-note") == "This footpath is open already."

  for _ in 0..4 { tab.click("Undo") }
  expect standing(tab) == (363, 75, 1) and read_number(tab, ".gossip") == 404
  expect tab.count(css(".marker")) == 1 and tab.is_visible(footpath(303, 378))
  tab.click("Start over")
  expect standing(tab) == (392, 0, 2) and tab.count(css(".marker")) == 0
}

test "the shortest has its own footpaths, and copying it is practice" with SortingOffice = asking {
  set_time_limit(120s)
  tab = open_round("Ask your way")
  for house in [418, 373, 308] { walk_to(tab, house) }
  expect words(tab, ".yours") == "136" and tab.count(css(".result .earned")) == 1
  tab.click("Show the shortest")
  expect tab.count(css(".marker")) == 2
  for path in planner.shortest(asking_errand()).paths() {
    expect tab.is_visible(footpath(path.low, path.high))
  }

  // The walk ended at a door, but all of the shortest is in view. Its markers make no move.
  expect tab.is_disabled("Show all")
  tap_on(tab, footpath(303, 378))
  tab.click("Show mine")
  expect tab.count(css(".marker")) == 0 and words(tab, ".yours") == "136"
  tab.click("Start over")
  expect standing(tab) == (392, 0, 2) and tab.count(css(".marker")) == 0

  walk_with_both_keys(tab)
  expect tab.has_text(css(".result"), "That was practice") and saved_stars() == 1
}

test "going over the fence can be the first move, and delivers a letter"
    with SortingOffice = Dealt { start: 378, letters: [303, 373, 418] } {
  tab = open_round("Ask your way")
  tab.click("Over the fence")
  expect standing(tab) == (303, 1, 1) and tab.texts(css(".bag .tag")) == ["✓", "2", "3"]
}

fn expect_desk_to_fit(tab: BrowserTab) {
  expect_readable(tab, [".scores", ".bag li", ".desk .row button", ".keys", ".doorstep p"])
  expect not tab.overflows_horizontally(css(".desk, .bag li"))
}

test "on a phone, the hint, the button, the keys and the numbers all show"
    with SortingOffice = across_the_city {
  set_time_limit(120s)
  tab = open_on_phone("The keys to the city", 375, 560)
  walk_to(tab, 2_147_483_587)
  expect words(tab, ".fewest") == "77" and standing(tab) == (2_147_483_587, 1, 3)
  expect read_number(tab, ".gossip") == 715_827_902 and tab.is_enabled("Over the fence")
  expect words(tab, ".bag b") == "715,827,872 715,827,900 2,147,483,650 3,579,139,453"
  expect_desk_to_fit(tab)
}

// Round 12's houses, starting with those whose residents take the most room.
fn wordiest() -> List<Address> {
  :with_keys(keys, _) = Round.keys_to_the_city.plan() else panic("it has keys")
  keys.houses().sorted_by(house => -residents.gossip_at(house).size - residents.name_at(house).size)
}

test "on any upright screen, even the longest answer leaves everything readable"
    with SortingOffice = Dealt { start: 715_827_872, letters: wordiest()[..4] } {
  set_time_limit(120s)
  tab = open_on_phone("The keys to the city", 375, 560)
  for house in wordiest()[..3] {
    walk_to(tab, house)
    for (width, height) in upright_screens {
      tab.resize(width, height)
      expect_desk_to_fit(tab)
      map = tab.bounding_box(the_map())
      expect not tab.bounding_boxes(css(".desk *")).any(box => box.overlaps(map))
    }
  }
}

test "each kind of move, and taking one back, brings the hint into view"
    with SortingOffice = across_the_city {
  set_time_limit(120s)
  tab = open_on_phone("The keys to the city", 375, 560)
  for step in ["knock", "Over the fence", "marker", "Undo", "Start over"] {
    tab.scroll_by(css(".desk"), 0.0, 40.0)
    expect not is_readable(tab, css(".bag"))
    match step {
      "knock" => walk_to(tab, 2_147_483_587)
      "marker" => tab.tap(footpath(715_827_902, 2_147_483_587))
      else => tab.tap(step)
    }

    expect_desk_to_fit(tab)
  }
}

test "a tap from high up is free, and those outside the round or at the player's door do nothing"
    with SortingOffice = asking {
  set_time_limit(120s)
  tab = open_round("Ask your way")
  tap_at(tab, 20.0, 400.0)
  expect tab.is_disabled("Show all")
  walk_to(tab, 392)
  expect standing(tab) == (392, 0, 2) and tab.is_disabled("Undo") and tab.is_enabled("Show all")

  // The house to the west of No. 256 is faded.
  walk_to(tab, 256)
  tap_at(tab, 20.0, 140.0)
  expect standing(tab) == (256, 136, 2)
}

// Their hints lead east or west, and north or south.
const two_ways = Dealt { start: 378, letters: [500, 501, 502] }
expect [378, 363].map(house => fences.back_fence(house)?.side.dx == some(0)) == [false, true]

test "on any screen, a footpath's marker and both of its houses can be tapped"
    with SortingOffice = two_ways {
  set_time_limit(120s)
  (width, height) = each((375, 560), (667, 280), (1280, 800))
  tab = open_on_phone("Ask your way", width, height)
  (near, far) = each((378, 303), (363, 404))
  go_over_from(tab, near)
  (gate, gap) = (footpath(min(near, far), max(near, far)), (near - far).abs())
  (_, steps, _) = standing(tab)

  // Each tap is on the side of a house that's toward the footpath, or else on its number.
  for turn, house in [near, far, near, far] {
    spot = if turn < 2 {
      spot_on(tab, css(".door-mark circle")).toward(spot_on(tab, gate), 1.6)
    } else {
      spot_on(tab, css(".door-number", text: "{house}"))
    }

    tab.point_at(the_map(), spot.x, spot.y)
    expect not tab.is_visible(css(".forecast"))
    tap_at(tab, spot.x, spot.y)
    expect standing(tab) == (house, steps + (turn + 1) * gap, 1)
  }

  // A finger can be a little high, where the marker is under the edge of a number.
  middle = spot_on(tab, gate)
  tap_at(tab, middle.x, middle.y - 4.0)
  expect standing(tab) == (near, steps + 4 * gap + 1, 1)
}

test "where two footpaths overlap, a click crosses the one that was forecast"
    with SortingOffice = two_ways {
  set_time_limit(120s)
  tab = open_round("Ask your way")
  for house in [363, 364] { go_over_from(tab, house) }
  tab.resize(375, 560)
  tab.click("Show all")
  (first, second) = (spot_on(tab, footpath(363, 404)), spot_on(tab, footpath(364, 403)))
  (_, steps, _) = standing(tab)
  for part in [0.0, 0.4, 0.6, 1.0] {
    spot = first.toward(second, part)
    tab.point_at(the_map(), spot.x, spot.y)
    forecast = read_number(tab, ".forecast b")
    tap_at(tab, spot.x, spot.y)
    expect standing(tab).1 == steps + forecast
    tab.click("Undo")
  }
}

// Steers the middle of the map to a door that's in view, and knocks.
fn knock_by_keys(tab: BrowserTab, house: Int) {
  loop {
    door = spot_on(tab, css(".door-number", text: "{house}"))
    (across, down) = (door.x - 440.0, door.y - 490.0)
    if max(across.abs(), down.abs()) < 20.0 { return tab.press("enter") }
    if across.abs() >= 20.0 {
      tab.press(if across < 0.0 { "left" } else { "right" })
    }

    if down.abs() >= 20.0 {
      tab.press(if down < 0.0 { "up" } else { "down" })
    }
  }
}

fn press_by_keys(tab: BrowserTab, target: Str, key: Str) {
  for _ in 0..6 {
    if not tab.is_focused(target) { tab.press(key) }
  }

  expect tab.is_focused(target)
  tab.press("enter")
}

test "every kind of move can be made by the keyboard alone"
    with SortingOffice = Dealt { start: 378, letters: [308, 373, 418] } {
  set_time_limit(120s)
  tab = open_round("Ask your way")
  for key in ["left", "up", "enter", "enter"] { tab.press(key) }
  press_by_keys(tab, "Over the fence", "shift+tab")
  expect standing(tab) == (303, 1, 1)
  expect is_inside(tab.bounding_box(css(".carrier")), tab.bounding_box(the_map()))
  press_by_keys(tab, footpath(303, 378), "tab")
  expect standing(tab) == (378, 2, 1)
  knock_by_keys(tab, 379)
  expect standing(tab) == (379, 3, 1)
}

test "the focus goes to the map when going over a fence leaves the button disabled"
    with SortingOffice = two_ways {
  set_time_limit(120s)
  tab = open_round("Ask your way")
  tab.click("Over the fence")
  walk_to(tab, 287)
  tab.press_in("Over the fence", "enter")
  expect tab.is_disabled("Over the fence") and tab.is_focused(the_map())
}

test "in a real deal, the shortest that's shown can be walked in the fewest possible" {
  set_time_limit(240s)
  round = each(Round.ask_your_way, Round.keys_to_the_city)
  :with_keys(keys, _) = round.plan() else panic("it has keys")
  tab = open_round(round.title)
  letters = tab.texts(css(".bag b")).map(text => Address(number_in(text)))
  best = planner.shortest(Errand { start: standing(tab).0, letters, paths: [], keys })
  for house in letters { walk_to(tab, house) }
  tab.click("Show the shortest")
  expect tab.count(css(".gate.used")) == keys.count
  for path in best.paths() { expect tab.is_visible(footpath(path.low, path.high)) }

  tab.click("Start over")
  for leg in best.legs {
    if leg.opens is not none {
      tab.click("Over the fence")
    } else if leg.has_footpath() {
      tap_on(tab, footpath(min(leg.gate, leg.to), max(leg.gate, leg.to)))
    } else {
      walk_to(tab, leg.to)
    }
  }

  expect tab.is_visible(css(".result")) and words(tab, ".yours") == words(tab, ".fewest")
}

test "a resident says thanks only at the knock that brings their letter, even after an undo" {
  set_time_limit(120s)
  tab = open_game(address: "/?round=11&deal=482913")
  thanks = "“For me? Thank you!”"
  for (house, steps, remark) in [(354, 35, thanks), (355, 36, ""), (354, 37, "")] {
    walk_to(tab, house)
    expect standing(tab) == (house, steps, 2) and words(tab, ".remark") == remark
  }

  expect words(tab, ".doorstep strong") == "Tove Varga" and tab.is_visible(css(".gossip"))
  for _ in 0..2 { tab.click("Undo") }
  expect standing(tab) == (354, 35, 2) and words(tab, ".remark") == thanks
}

test "an undo leaves the map alone, even if the carrier is then out of sight" {
  set_time_limit(120s)
  tab = open_game(address: "/?round=11&deal=482913")
  walk_to(tab, 378)
  expect standing(tab) == (378, 59, 2) and words(tab, ".keys b") == "2 keys left"
  expect words(tab, "#fence-note") == "This fence takes a key."

  doors = tab.bounding_boxes(css(".door-number"))
  tab.click("Undo")
  expect standing(tab) == (319, 0, 2) and tab.bounding_boxes(css(".door-number")) == doors
  expect not tab.bounding_box(css(".carrier")).overlaps(tab.bounding_box(the_map()))
}
