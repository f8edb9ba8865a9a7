import test_tabs { css, wait }

import ./helpers {
  finger_on, is_inside, is_readable, marker, open_on_phone, open_round, read_number, spot_on,
  tap_on, the_map, words,
}

with test_tabs

test "the map's keys still work after a click on a footpath" {
  tab = open_round("The long way round")
  tap_on(tab, marker(6))
  tab.press("+")
  expect words(tab, ".controls b") == "9"
}

test "each key moves the map the same way, wherever in it the focus is" {
  set_time_limit(120s)
  tab = open_round("The long way round")
  var tours = List<List<Text?>>()
  for target in [the_map(), marker(1), marker(6)] {
    tab.focus(target)
    var tour = List<Text?>()
    for key in ["+", "left", "up", "-", "right", "down", "0"] {
      tab.press(key)
      tour.push(tab.attribute(css(".carrier"), "transform"))
    }

    expect Set.of(tour).size == 7 and tab.is_focused(target)
    tours.push(tour)
  }

  expect tours[1] == tours[0] and tours[2] == tours[0] and words(tab, ".yours") == "0"
}

test "a finger's tap on a footpath doesn't leave a forecast of one step" {
  tab = open_round("The long way round")
  tab.tap(marker(6))
  expect words(tab, ".yours") != "0" and words(tab, ".forecast b") == ""
}

type Input = mouse | finger | enter | space

test "however a move is made, it costs what was forecast, and the forecast then goes" {
  set_time_limit(120s)
  tab = open_round("The long way round")
  for input in Input.all {
    for target in [marker(1), marker(6)] {
      tab.focus(target)
      forecast = read_number(tab, ".forecast b")
      tab.focus("All rounds")
      wait(1s)
      match input {
        :mouse => tab.click(target)
        :finger => tab.tap(target)
        :enter | :space => tab.press_in(target, input.name)
      }

      expect read_number(tab, ".yours") == forecast
      expect tab.count(css(".forecast, .preview")) == 0
      expect tab.count(css("#map:focus-within")) == 1
      tab.click("Start over")
    }
  }
}

test "Tab shows a letter that was off the screen" {
  tab = open_round("Postmaster general")
  for key in ["+", "+", "tab"] { tab.press(key) }
  expect tab.is_focused(marker(1))
  expect tab.bounding_box(marker(1)).overlaps(tab.bounding_box(the_map()))
}

test "from any height, Tab reaches every marker, and all of it is in view" {
  set_time_limit(120s)
  (title, zooms) = each(("Garden gates", 2), ("Postmaster general", 1), ("Four corners", 0))
  tab = open_round(title)
  for _ in 0..zooms { tab.press("+") }
  (map, across) = (tab.bounding_box(the_map()), words(tab, ".controls b"))
  for number in 1..=tab.count(css(".marker")) {
    tab.press("tab")
    box = tab.bounding_box(marker(number))
    expect tab.is_focused(marker(number)) and words(tab, ".controls b") == across
    expect is_inside(box, map)

    // A map that shows everything has no reason to move.
    expect tab.is_disabled("Show all") == (zooms == 0)
  }
}

test "on a large screen, a click on the corner of a letter counts" {
  tab = open_round("Garden gates")
  tab.resize(2560, 1300)
  tab.hover(marker(1))
  wait(1s)
  corner = spot_on(tab, marker(1), across: 0.0, down: 0.0)
  tab.point_at(the_map(), corner.x + 4.0, corner.y + 4.0)
  expect tab.count(css(".forecast")) == 1
  tab.pointer_down()
  tab.pointer_up()
  expect words(tab, ".yours") != "0"
}

test "wherever the pointer brings up a forecast, a click makes that move" {
  set_time_limit(120s)
  tab = open_round("Garden gates")
  (width, height) = each((667, 375), (3840, 2000))
  tab.resize(width, height)
  for target in [marker(1), marker(3)] {
    var clicks = 0
    for (across, down) in [(0.04, 0.04), (0.96, 0.96), (0.5, 0.02), (0.02, 0.5), (0.98, 0.26)] {
      tab.hover(target)
      wait(1s)
      spot = spot_on(tab, target, across: across, down: down)
      tab.point_at(the_map(), spot.x, spot.y)
      if tab.count(css(".forecast")) == 0 { continue }
      forecast = read_number(tab, ".forecast b")
      tab.pointer_down()
      tab.pointer_up()
      expect read_number(tab, ".yours") == forecast
      tab.click("Start over")
      clicks += 1
    }

    expect clicks > 0
  }
}

test "in a route round, doors have their numbers just when they're close enough to knock at" {
  set_time_limit(120s)
  tab = open_round(each("Garden gates", "The long way round", "Four corners", "Postmaster general"))
  while read_number(tab, ".controls b") > 5 {
    expect tab.count(css(".door-number, .sign")) == 0
    tab.press("+")
  }

  // Tab brings the first letter into view, and its own number is at its foot.
  tab.press("tab")
  plate = tab.bounding_box(css(".door-number", text: tab.texts(css(".bag b"))[0]))
  expect plate.overlaps(tab.bounding_box(marker(1)))
    and is_inside(plate, tab.bounding_box(the_map()))
}

test "case 8: a finger that's held on a marker shows its forecast, and makes no move" {
  set_time_limit(120s)
  tab = open_on_phone("Four corners", 375, 560)
  (target, scrolled) = each((marker(7), 0.0), (marker(1), 1000.0))
  tab.scroll_by(css(".desk"), 0.0, scrolled)
  scores = tab.bounding_box(css(".scores"))
  finger_on(tab, target)
  wait(1s)
  expect words(tab, ".forecast").starts_with(tab.name_of(target).replace("\u{a0}", " "))
  expect is_readable(tab, css(".forecast"))
  expect tab.bounding_box(css(".scores")) == scores
  forecast = read_number(tab, ".forecast b")

  tab.finger_up()
  expect words(tab, ".yours") == "0" and tab.count(css(".forecast, .preview")) == 0
  tab.tap(target)
  expect read_number(tab, ".yours") == forecast
}

test "wherever a tap would count, a touch becomes a hold at half a second" {
  set_time_limit(120s)
  tab = open_round("The long way round")
  (time, is_hold) = each((450ms, false), (500ms, true))
  finger_on(tab, marker(6), aside: each(0.0, 30.0))
  wait(time)
  expect tab.is_visible(css(".forecast")) == is_hold
  tab.finger_up()
  wait(1s)
  expect (words(tab, ".yours") == "0") == is_hold and tab.count(css(".forecast")) == 0
}

type Interruption = drag | pinch | cancel

test "a drag, a pinch or a canceled touch is no hold, and leaves no forecast behind" {
  set_time_limit(120s)
  tab = open_round("The long way round")
  for interruption in Interruption.all {
    for time in [200ms, 1s] {
      finger_on(tab, marker(6))
      wait(time)
      match interruption {
        :drag => tab.finger_move(the_map(), 5.0, 5.0)
        :pinch => tab.finger_down(the_map(), 5.0, 5.0, finger: 2)
        :cancel => tab.cancel_touch()
      }

      wait(1s)
      if time == 200ms { expect tab.count(css(".forecast")) == 0 }
      if interruption == :pinch { tab.finger_up(finger: 2) }
      if interruption != :cancel { tab.finger_up() }
      expect words(tab, ".yours") == "0" and tab.count(css(".forecast")) == 0
      tab.press_in(the_map(), "0")
    }
  }
}

test "away from any marker, a slow touch is still a tap" {
  tab = open_round("First morning")
  finger_on(tab, css(".door-number", text: "7"))
  wait(1s)
  tab.finger_up()
  expect words(tab, ".doorstep .muted") == "No. 7"
}
