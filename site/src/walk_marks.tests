import test_tabs { css }

import ./helpers {
  is_inside, marker, marker_for, open_round, read_errand, read_number, tap_on, the_map, words,
}

with test_tabs

// This round's square starts 16 houses east, and each house is 50 pixels wide.
test "letters are drawn on their houses, and footpaths on the hedge between theirs" {
  tab = open_round("The long way round")
  errand = read_errand(tab)
  for move in errand.moves() {
    (a, b) = match move {
      :to_letter(at) => (errand.letters[at], errand.letters[at])
      :over_path(at) => (errand.paths[at].low, errand.paths[at].high)
      else => panic("it has no marker")
    }

    (from, to) = (city.plot_of(a), city.plot_of(b))
    place = "translate({65 + 25 * (from.x + to.x - 32)}.0 {65 + 25 * (from.y + to.y)}.0)"
    expect (tab.attribute(marker_for(errand, move), "transform") else "").starts_with(place)
    is_turned = tab.count(
      css(`[aria-label="` + marker_for(errand, move) + `"] [transform="rotate(90)"]`)
    ) == 1
    expect is_turned == (from.y != to.y)
  }
}

test "the map's keys still work after a click on a footpath" {
  tab = open_round("The long way round")
  tap_on(tab, marker(6))
  tab.press("+")
  expect words(tab, ".controls b") == "9"
}

test "each key moves the map the same way, wherever in it the focus is" {
  set_time_limit(120s)
  tab = open_round("The long way round")
  var tours = List<List<Text?>>()
  for target in [the_map(), marker(1), marker(6)] {
    tab.focus(target)
    var tour = List<Text?>()
    for key in ["+", "left", "up", "-", "right", "down", "0"] {
      tab.press(key)
      tour.push(tab.attribute(css(".carrier"), "transform"))
    }

    expect Set.of(tour).size == 7 and tab.is_focused(target)
    tours.push(tour)
  }

  expect tours[1] == tours[0] and tours[2] == tours[0] and words(tab, ".yours") == "0"
}

test "Tab shows a letter that was off the screen" {
  tab = open_round("Postmaster general")
  for key in ["+", "+", "tab"] { tab.press(key) }
  expect tab.is_focused(marker(1))
  expect tab.bounding_box(marker(1)).overlaps(tab.bounding_box(the_map()))
}

test "from any height, Tab reaches every marker, and all of it is in view" {
  set_time_limit(120s)
  (title, zooms) = each(("Garden gates", 2), ("Postmaster general", 1), ("Four corners", 0))
  tab = open_round(title)
  for _ in 0..zooms { tab.press("+") }
  (map, across) = (tab.bounding_box(the_map()), words(tab, ".controls b"))
  for number in 1..=tab.count(css(".marker")) {
    tab.press("tab")
    box = tab.bounding_box(marker(number))
    expect tab.is_focused(marker(number)) and words(tab, ".controls b") == across
    expect is_inside(box, map)

    // A map that shows everything has no reason to move.
    expect tab.is_disabled("Show all") == (zooms == 0)
  }
}

test "in a route round, doors have their numbers just when they're close enough to knock at" {
  set_time_limit(120s)
  tab = open_round(each("Garden gates", "The long way round", "Four corners", "Postmaster general"))
  while read_number(tab, ".controls b") > 5 {
    expect tab.count(css(".door-number, .sign")) == 0
    tab.press("+")
  }

  // Tab brings the first letter into view, and its own number is at its foot.
  tab.press("tab")
  plate = tab.bounding_box(css(".door-number", text: tab.texts(css(".bag b"))[0]))
  expect plate.overlaps(tab.bounding_box(marker(1)))
    and is_inside(plate, tab.bounding_box(the_map()))
}
