import test_tabs { BrowserTab, css, wait }

import ./city { Address }
import ./helpers {
  carrier_is_at, footpath, is_readable, letter_for, marker, marker_for, open_game, open_round,
  pieces, play, read_errand, read_number, spot_on, steps_after, tap_at, tap_on, the_map, words,
}
import ./planner
import ./residents
import ./walk { Errand, Move }

with test_tabs

test "each route round can be walked in the steps that it promises" {
  set_time_limit(120s)
  tab = open_round(each("Garden gates", "The long way round", "Four corners", "Postmaster general"))
  play(tab, planner.shortest(read_errand(tab)))
  expect words(tab, ".yours") == words(tab, ".fewest")
    and tab.count(css(".pin:not(.delivered)")) == 0
  expect words(tab, ".result p").starts_with("Nobody could do it in fewer.")
  tab.click("All rounds")
  expect tab.count(css(".earned")) == 3
}

test "the shortest walk earns three stars, and one that's over 5% longer earns two" {
  set_time_limit(120s)
  tab = open_game(address: "/?round=6&deal=0")
  rest = [footpath(191, 490), letter_for(487), footpath(191, 490), letter_for(183)]
  expect steps_after(tab, [footpath(192, 277)] + rest) == [6, 8, 11, 15, 23]
  expect tab.count(css(".result .earned")) == 3
  expect words(tab, ".result p")
    == "Nobody could do it in fewer. By the street alone, it takes 393 steps."

  tab.click("Start over")
  expect steps_after(tab, [footpath(196, 275)] + rest).last() == some(25)
  expect tab.count(css(".result .earned")) == 2
  expect words(tab, ".result p").starts_with("You could have saved 2 steps.")
}

test "against a fewest of 23, a walk of 34 steps earns two stars, and one of 35 earns one" {
  set_time_limit(120s)
  tab = open_game(address: "/?round=6&deal=0")
  just_within = [
    footpath(196, 275), footpath(191, 490), letter_for(487), footpath(177, 492), footpath(191, 490),
  ]

  expect steps_after(tab, just_within).last() == some(34)
  expect tab.count(css(".result .earned")) == 2

  tab.click("Start over")
  just_over = [
    footpath(192, 277), footpath(192, 277), footpath(196, 275), footpath(177, 492), letter_for(487),
  ]

  expect steps_after(tab, just_over).last() == some(35)
  expect tab.count(css(".result .earned")) == 1
}

test "a walk by the street alone is counted, and can be compared with the shortest" {
  tab = open_round("Four corners")
  errand = read_errand(tab)
  stops = (errand.letters + [errand.start]).sorted()
  (low, high) = (stops[0], stops[stops.size - 1])
  steps = high - low + min(errand.start - low, high - errand.start)
  extra = steps - read_number(tab, ".fewest")
  play(tab, planner.shortest(Errand { ..errand, paths: [] }))
  expect words(tab, ".result p")
    == "You could have saved {extra.with_commas()} steps. By the street alone, it takes {steps.with_commas()} steps."
  expect tab.count(css(".earned")) == 1 and tab.count(css(".gate.used")) == 0

  tab.click("Show the shortest")
  expect pieces(tab, ".trail.shortest") > 0 and tab.count(css(".gate.used")) >= 1
  tab.click("Show mine")
  expect tab.count(css(".shortest")) == 0 and tab.count(css(".gate.used")) == 0
  tab.click("Show the shortest")
  tab.click("Start over")
  expect words(tab, ".yours") == "0"
    and tab.count(css(".shortest")) == 0
    and read_errand(tab) == errand
  tab.click("All rounds")
  expect tab.count(css(".rounds li:nth-child(9) .earned")) == 1 and tab.count(css(".earned")) == 1
}

test "showing a route's shortest leaves the map and the steps alone, and has no forecasts" {
  set_time_limit(120s)
  tab = open_game(address: "/?round=6&deal=0")
  _ = steps_after(tab, [letter_for(487), letter_for(183)])
  tab.click("Zoom in")
  zoomed = tab.attribute(footpath(191, 490), "transform")
  tab.click("Show the shortest")
  expect tab.attribute(footpath(191, 490), "transform") == zoomed and tab.is_enabled("Show all")
  expect words(tab, ".yours") == "519"
  tab.hover(footpath(191, 490))
  expect tab.count(css(".forecast, .preview")) == 0
}

test "a tap on the corner of a large letter counts, and one on empty ground doesn't" {
  tab = open_round("Garden gates")
  tap_at(tab, 5.0, 5.0)
  expect words(tab, ".yours") == "0"

  errand = read_errand(tab)
  corner = spot_on(tab, letter_for(errand.letters[0]), across: 0.0, down: 0.0)
  tap_at(tab, corner.x + 4.0, corner.y + 4.0)
  expect words(tab, ".yours") == "{(errand.letters[0] - errand.start).abs()}"
}

test "on a large screen, a click on the corner of a letter counts" {
  tab = open_round("Garden gates")
  tab.resize(2560, 1300)
  tab.hover(marker(1))
  wait(1s)
  corner = spot_on(tab, marker(1), across: 0.0, down: 0.0)
  tab.point_at(the_map(), corner.x + 4.0, corner.y + 4.0)
  expect tab.count(css(".forecast")) == 1
  tab.pointer_down()
  tab.pointer_up()
  expect words(tab, ".yours") != "0"
}

// A plain model of a move: each house that it steps to, in order.
fn doors_passed(errand: Errand, from: Address, move: Move) -> List<Address> {
  stops: List<Address> = match move {
    :to_letter(at) => [errand.letters[at]]
    :over_path(at) =>
      [errand.paths[at].low, errand.paths[at].high].sorted_by(end => (end - from).abs())
    else => panic("it has no marker")
  }

  var doors = List<Address>(), here = from
  while here != stops[0] {
    here += if here < stops[0] { 1 } else { -1 }
    doors.push(here)
  }

  doors + stops[1..]
}

fn expect_to_show(tab: BrowserTab, errand: Errand, doors: [Address]) {
  here = doors.last() else errand.start
  expect read_number(tab, ".yours") == doors.size
  expect read_number(tab, ".position") == here and carrier_is_at(tab, here)
  tags = List.filled_by(errand.letters.size, at => if doors.has(errand.letters[at]) {
    "✓"
  } else {
    "{at + 1}"
  })

  expect tab.texts(css(".bag .tag")) == tags and tab.texts(css(".pin text")) == tags
  expect (pieces(tab, ".trail.walked") > 0) == (doors.size > 0)
}

test "the desk and the map follow each move, and each undo takes back just one" {
  set_time_limit(120s)
  tab = open_round("The long way round")
  errand = read_errand(tab)
  expect tab.texts(css(".bag .tag + span")) == errand.letters.map(residents.name_at)

  // The nearest letter goes first, so that the walk isn't finished by accident.
  nearest = try [0, 1, 2, 3].min_by(at => (errand.letters[at] - errand.start).abs())
  var doors = List<Address>(), earlier = List<List<Address>>()
  for move in [Move.to_letter(nearest), :over_path(1), :over_path(1)] {
    earlier.push(doors)
    doors.append(doors_passed(errand, doors.last() else errand.start, move))
    tap_on(tab, marker_for(errand, move))
    expect_to_show(tab, errand, doors)
  }

  for before in reverse earlier {
    tab.click("Undo")
    expect_to_show(tab, errand, before)
  }
}

test "on a phone, a move in a route round leaves the desk where it was scrolled to" {
  set_time_limit(120s)
  tab = open_game(address: "/?round=9&deal=77", window: (375, 560), has_touch: true)
  tab.scroll_by(css(".desk"), 0.0, 1000.0)
  scrolled = tab.bounding_boxes(css(".scores, .bag li"))
  tab.tap(letter_for(2_147_483_605))
  expect words(tab, ".yours") == "41" and tab.bounding_boxes(css(".scores, .bag li")) == scrolled
  expect is_readable(tab, css(".bag")) and not is_readable(tab, css(".scores"))
  expect tab.texts(css(".bag .tag")) == ["1", "2", "✓", "4", "5"]
}
