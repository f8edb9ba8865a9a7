import test_tabs { BrowserTab, css, wait }

import ./helpers {
  Dealt, find, footpath, letter_for, open_game, open_round, spot_on, the_map, walk_to, words,
  written,
}
import ./sorting_office { SortingOffice }

with test_tabs

// Holds a key until it repeats, and lets go.
fn hold_key(tab: BrowserTab, key: Str) {
  tab.key_down(key)
  wait(500ms)
  for _ in 0..3 { tab.key_repeat(key) }
  tab.key_up(key)
}

// Drags a door that's in view to the middle of the map, where a key knocks.
fn aim_at(tab: BrowserTab, house: Int) {
  map = tab.bounding_box(the_map())
  plate = spot_on(tab, css(".door-number", text: house.with_commas()), down: 0.0)
  tab.point_at(the_map(), plate.x, plate.y - 20.0)
  tab.pointer_down()
  tab.point_at(the_map(), map.width / 2.0, map.height / 2.0)
  tab.pointer_up()
}

test "holding Space on the last letter leaves the result up, and a fresh press goes on" {
  set_time_limit(120s)
  tab = open_game(address: "/?round=6&deal=0")
  for key in ["tab", "tab", "tab", "space", "tab"] { tab.press(key) }
  hold_key(tab, "space")
  expect words(tab, "h1") == "Garden gates" and tab.address() == "/?round=6&deal=0"
  expect words(tab, ".yours") == "519" and tab.count(css(".result .earned")) == 1
  expect tab.is_focused("Next round")
  tab.press("space")
  expect words(tab, "h1") == "The long way round"
}

test "holding Space on the map for First morning's last delivery leaves the result up" {
  set_time_limit(120s)
  tab = open_round("First morning")
  for _ in 0..2 { find(tab, written(tab)) }
  aim_at(tab, written(tab))
  hold_key(tab, "space")
  expect words(tab, "h1") == "First morning" and tab.count(css(".result .earned")) == 3
}

test "holding Space for the last knock of round 12 leaves the result up" {
  set_time_limit(120s)
  tab = open_game(address: "/?round=12&deal=77")
  for house in [3_579_139_427, 2_147_483_641, 2_147_483_622, 3_579_139_413] { walk_to(tab, house) }
  aim_at(tab, 3_579_139_412)
  hold_key(tab, "space")
  expect words(tab, "h1") == "The keys to the city" and tab.is_visible(css(".result"))
}

// What a press may change. It leaves out the letters, since new ones are dealt at random.
fn outcome(tab: BrowserTab) -> List<Text> {
  [words(tab, "h1, .yours, .result h2, .desk button, .controls b"), words(tab, "button:focus")]
}

// Presses each control in turn, briefly in one tab and at length in the other.
fn expect_alike(brief: BrowserTab, long: BrowserTab, key: Str, controls: [Text]) {
  for control in controls {
    brief.press_in(control, key)
    long.focus(control)
    hold_key(long, key)
    expect outcome(long) == outcome(brief)
  }
}

test "on a route, a long press of any control does just what a brief one does" {
  set_time_limit(120s)
  (key, link) = (each("space", "enter"), "/?round=6&deal=0")
  (brief, long) = (open_game(address: link), open_game(address: link, browser: "other"))
  (first, last) = (letter_for(487), letter_for(183))
  path = footpath(196, 275)
  expect_alike(brief, long, key, [path, path, path, "Undo", "Zoom in", "Show all"])
  expect_alike(brief, long, key, ["Start over", first, last, "Show the shortest", "Start over"])
  expect_alike(brief, long, key, [first, last, "Next round", "All rounds", "Start round 1"])
}

test "with keys, a long press of any control does just what a brief one does"
    with SortingOffice = Dealt { start: 378, letters: [303, 379, 380] } {
  set_time_limit(120s)
  (key, link) = (each("space", "enter"), "/?round=11&deal=0")
  (brief, long) = (open_game(address: link), open_game(address: link, browser: "other"))
  expect_alike(brief, long, key, [the_map(), "Over the fence", "Over the fence", "Start over"])
  for house in [379, 380, 378] {
    for tab in [brief, long] { walk_to(tab, house) }
  }

  expect_alike(brief, long, key, ["Over the fence"])
  expect long.is_visible(css(".result"))
  expect_alike(brief, long, key, ["New letters"])
}
