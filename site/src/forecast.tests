import test_tabs { BoundingBox, BrowserTab, css, wait }

import ./helpers {
  asking, finger_on, footpath, is_inside, is_readable, letter_for, marker, open_game, open_on_phone,
  open_round, read_number, spot_on, standing, steps_after, the_map, walk_to, words,
}
import ./sorting_office { SortingOffice }

with test_tabs

// The ways to ask what a move costs.
type Asking = pointer | tab_key | finger

fn ask_cost(tab: BrowserTab, target: Str, how: Asking) {
  match how {
    :pointer => tab.hover(target)
    :tab_key => {
      tab.focus(the_map())
      while not tab.is_focused(target) { tab.press("tab") }
    }
    :finger => {
      finger_on(tab, target)
      wait(500ms)
    }
  }
}

type Input = mouse | finger | enter | space

test "however a move is made, it costs what was forecast, and the forecast then goes" {
  set_time_limit(120s)
  tab = open_round("The long way round")
  for input in Input.all {
    for target in [marker(1), marker(6)] {
      tab.focus(target)
      forecast = read_number(tab, ".forecast b")
      tab.focus("All rounds")
      wait(1s)
      match input {
        :mouse => tab.click(target)
        :finger => tab.tap(target)
        :enter | :space => tab.press_in(target, input.name)
      }

      expect read_number(tab, ".yours") == forecast
      expect tab.count(css(".forecast, .preview")) == 0
      expect tab.count(css("#map:focus-within")) == 1
      tab.click("Start over")
    }
  }
}

test "wherever the pointer brings up a forecast, a click makes that move" {
  set_time_limit(120s)
  tab = open_round("Garden gates")
  (width, height) = each((667, 375), (3840, 2000))
  tab.resize(width, height)
  for target in [marker(1), marker(3)] {
    var clicks = 0
    for (across, down) in [(0.04, 0.04), (0.96, 0.96), (0.5, 0.02), (0.02, 0.5), (0.98, 0.26)] {
      tab.hover(target)
      wait(1s)
      spot = spot_on(tab, target, across: across, down: down)
      tab.point_at(the_map(), spot.x, spot.y)
      if tab.count(css(".forecast")) == 0 { continue }
      forecast = read_number(tab, ".forecast b")
      tab.pointer_down()
      tab.pointer_up()
      expect read_number(tab, ".yours") == forecast
      tab.click("Start over")
      clicks += 1
    }

    expect clicks > 0
  }
}

test "a finger's tap on a footpath doesn't leave a forecast of one step" {
  tab = open_round("The long way round")
  tab.tap(marker(6))
  expect words(tab, ".yours") != "0" and words(tab, ".forecast b") == ""
}

test "a letter that's been delivered has no forecast, and makes no move" {
  set_time_limit(120s)
  tab = open_game(address: "/?round=6&deal=0")
  delivered = letter_for(183)
  expect steps_after(tab, [delivered, footpath(192, 277)]).last() == some(99)
  expect words(tab, ".position b") == "No. 277"
  for how in [Asking.pointer, Asking.tab_key] {
    ask_cost(tab, letter_for(487), how)
    expect tab.count(css(".forecast, .preview")) == 2
    ask_cost(tab, delivered, how)
    expect tab.count(css(".forecast, .preview")) == 0
  }

  tab.press("enter")
  expect steps_after(tab, [delivered]) == [99]
}

test "a mouse that rests on the map doesn't take Tab's forecast away, until it moves to a marker" {
  set_time_limit(120s)
  tab = open_game(address: "/?round=9&deal=77")
  tab.focus(the_map())
  for key in ["+", "+", "tab"] { tab.press(key) }
  first = letter_for(715_827_883)
  tab.hover(first)

  // Tab pans the map, so markers come and go under the pointer.
  for _ in 1..tab.count(css(".marker")) {
    tab.press("tab")
    wait(100ms)
    name = tab.name_of(css(".marker:focus")).replace("\u{a0}", " ")
    expect words(tab, ".forecast").starts_with("{name}: ")
  }

  tab.press("0")
  tab.hover(first)
  expect words(tab, ".forecast b") == "1,431,655,763 steps"
  tab.hover("All rounds")
  expect tab.count(css(".forecast")) == 0
}

test "a finger that's held on a marker shows its forecast, and makes no move" {
  set_time_limit(120s)
  tab = open_on_phone("Four corners", 375, 560)
  (target, scrolled) = each((marker(7), 0.0), (marker(1), 1000.0))
  tab.scroll_by(css(".desk"), 0.0, scrolled)
  scores = tab.bounding_box(css(".scores"))
  finger_on(tab, target)
  wait(1s)
  expect words(tab, ".forecast").starts_with(tab.name_of(target).replace("\u{a0}", " "))
  expect is_readable(tab, css(".forecast"))
  expect tab.bounding_box(css(".scores")) == scores
  forecast = read_number(tab, ".forecast b")

  tab.finger_up()
  expect words(tab, ".yours") == "0" and tab.count(css(".forecast, .preview")) == 0
  tab.tap(target)
  expect read_number(tab, ".yours") == forecast
}

test "a finger that's held on the player's own footpath shows its cost, and makes no move"
    with SortingOffice = asking {
  set_time_limit(120s)
  tab = open_on_phone("Ask your way", 375, 560)
  walk_to(tab, 378)
  tab.click("Over the fence")
  walk_to(tab, 302)
  if each(false, true) { tab.click("Show all") }
  finger_on(tab, footpath(303, 378))
  wait(1s)
  expect words(tab, ".forecast") == "Footpath between No. 303 and No. 378: 2 steps"
  expect is_readable(tab, css(".forecast"))
  tab.finger_up()
  expect standing(tab) == (302, 16, 1)
  tab.tap(footpath(303, 378))
  expect standing(tab) == (378, 18, 1)
}

test "wherever a tap would count, a touch becomes a hold at half a second" {
  set_time_limit(120s)
  tab = open_round("The long way round")
  (time, is_hold) = each((450ms, false), (500ms, true))
  finger_on(tab, marker(6), aside: each(0.0, 30.0))
  wait(time)
  expect tab.is_visible(css(".forecast")) == is_hold
  tab.finger_up()
  wait(1s)
  expect (words(tab, ".yours") == "0") == is_hold and tab.count(css(".forecast")) == 0
}

type Interruption = drag | pinch | cancel

test "a drag, a pinch or a canceled touch is no hold, and leaves no forecast behind" {
  set_time_limit(120s)
  tab = open_round("The long way round")
  for interruption in Interruption.all {
    for time in [200ms, 1s] {
      finger_on(tab, marker(6))
      wait(time)
      match interruption {
        :drag => tab.finger_move(the_map(), 5.0, 5.0)
        :pinch => tab.finger_down(the_map(), 5.0, 5.0, finger: 2)
        :cancel => tab.cancel_touch()
      }

      wait(1s)
      if time == 200ms { expect tab.count(css(".forecast")) == 0 }
      if interruption == :pinch { tab.finger_up(finger: 2) }
      if interruption != :cancel { tab.finger_up() }
      expect words(tab, ".yours") == "0" and tab.count(css(".forecast")) == 0
      tab.press_in(the_map(), "0")
    }
  }
}

test "on a small laptop, the cost of the player's own footpath is in the window" {
  set_time_limit(120s)
  (link, house, cost) = each(
    ("/?round=12&deal=77", none, "Footpath between No. 715,827,903 and No. 2,147,483,584: 1 step"),
    ("/?round=11&deal=482913", some(378), "Footpath between No. 303 and No. 378: 1 step"),
  )
  tab = open_game(address: link, window: (1366, 650))
  if house is some(door) { walk_to(tab, door) }
  tab.click("Over the fence")
  ask_cost(tab, marker(1), each(Asking.pointer, Asking.tab_key))
  expect words(tab, ".forecast") == cost and is_readable(tab, css(".forecast"))
}

test "in a narrow window, there's a warning of a letter that's a billion steps away" {
  set_time_limit(120s)
  (width, height) = each((720, 790), (375, 560))
  how = each(Asking.pointer, Asking.tab_key, Asking.finger)
  tab = open_game(address: "/?round=9&deal=77", window: (width, height), has_touch: how == :finger)
  tab.scroll_by(css(".desk"), 0.0, each(0.0, 1000.0))
  letter = letter_for(715_827_883)
  ask_cost(tab, letter, how)
  expect words(tab, ".forecast") == "Letter for No. 715,827,883: 1,431,655,763 steps"
  expect is_readable(tab, css(".forecast")) and words(tab, ".yours") == "0"
  expect is_inside(tab.bounding_box(letter), tab.bounding_box(the_map()))
}

// The smallest, and those on either side of each change of layout, upright or not.
const windows = [(375, 560), (561, 560), (801, 560), (375, 769), (800, 800), (801, 801)]

// The rounds are the one with the longest numbers, and the one with the fullest desk.
test "however and wherever a cost is asked for, it can be read, and the map stays still and clear" {
  set_time_limit(120s)
  has_keys = each(false, true)
  how = each(Asking.pointer, Asking.tab_key, Asking.finger)
  link = if has_keys { "/?round=12&deal=77" } else { "/?round=10&deal=77" }
  tab = open_game(address: link, window: (375, 560), has_touch: how == :finger)
  if has_keys { tab.click("Over the fence") }
  target = marker(tab.count(css(".marker")))
  steps = words(tab, ".yours")
  for (width, height) in windows {
    tab.resize(width, height)
    window = BoundingBox { x: 0.0, y: 0.0, width: F64(width), height: F64(height) }
    for scrolled in [-1000.0, 40.0, 1000.0] {
      tab.scroll_by(css(".desk"), 0.0, scrolled)
      still = css("#map, .carrier, .scores")
      before = tab.bounding_boxes(still)
      ask_cost(tab, target, how)
      (forecast, map) = (tab.bounding_box(css(".forecast")), tab.bounding_box(the_map()))
      expect is_inside(forecast, window) and is_readable(tab, css(".forecast"))
      expect not tab.overflows_horizontally(css(".forecast")) and not forecast.overlaps(map)
      expect tab.bounding_boxes(still) == before and is_inside(tab.bounding_box(target), map)

      if how == :finger { tab.finger_up() }
      tab.focus(the_map())
    }
  }

  expect words(tab, ".yours") == steps
}
