import test_tabs { BrowserTab, css, wait }

import ./helpers { find, number_in, open_game, open_round, the_map, walk_to, words }

with test_tabs

// Holds a key until it repeats, and lets go.
fn hold_key(tab: BrowserTab, key: Str) {
  tab.key_down(key)
  wait(500ms)
  for _ in 0..3 { tab.key_repeat(key) }
  tab.key_up(key)
}

// Drags a door that's in view to the middle of the map, where a key knocks.
fn aim_at(tab: BrowserTab, house: Int) {
  (map, door) =
    (tab.bounding_box(the_map()), tab.bounding_box(css(".door-number", text: house.with_commas())))
  tab.point_at(the_map(), door.x + door.width / 2.0 - map.x, door.y - 20.0 - map.y)
  tab.pointer_down()
  tab.point_at(the_map(), map.width / 2.0, map.height / 2.0)
  tab.pointer_up()
}

test "holding Space on the last letter leaves the result up, and a fresh press goes on" {
  set_time_limit(120s)
  tab = open_game(address: "/?round=6&deal=0")
  for key in ["tab", "tab", "tab", "space", "tab"] { tab.press(key) }
  hold_key(tab, "space")
  expect words(tab, "h1") == "Garden gates" and tab.address() == "/?round=6&deal=0"
  expect words(tab, ".yours") == "519" and tab.count(css(".result .earned")) == 1
  expect tab.is_focused("Next round")
  tab.press("space")
  expect words(tab, "h1") == "The long way round"
}

test "holding Space on the map for First morning's last delivery leaves the result up" {
  set_time_limit(120s)
  tab = open_round("First morning")
  for _ in 0..2 { find(tab, number_in(words(tab, ".address"))) }
  aim_at(tab, number_in(words(tab, ".address")))
  hold_key(tab, "space")
  expect words(tab, "h1") == "First morning" and tab.count(css(".result .earned")) == 3
}

test "holding Space for the last knock of round 12 leaves the result up" {
  set_time_limit(120s)
  tab = open_game(address: "/?round=12&deal=77")
  for house in [3_579_139_427, 2_147_483_641, 2_147_483_622, 3_579_139_413] { walk_to(tab, house) }
  aim_at(tab, 3_579_139_412)
  hold_key(tab, "space")
  expect words(tab, "h1") == "The keys to the city" and tab.is_visible(css(".result"))
}
