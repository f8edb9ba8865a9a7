import test_tabs { BrowserTab, css, wait }

import ./helpers {
  finger_on, footpath, marker, open_game, open_round, pieces, read_number, spot_on, tap_at,
  tap_cell, the_map, words,
}

with test_tabs

test "twelve taps go from the whole city down to its houses" {
  set_time_limit(120s)
  tab = open_game()
  expect pieces(tab, ".street") == 256 and tab.count(css(".doors")) == 0
  for _ in 0..12 { tap_cell(tab, 0, 0, 2) }
  expect pieces(tab, ".doors") == 18 * 18

  tab.click("Show all")
  expect pieces(tab, ".street") == 256 and tab.is_disabled("Zoom out")
}

fn first_sign_place(tab: BrowserTab) -> Text? {
  tab.attribute(css("g:has(> .sign)", text: "A0to 1,073,741,823"), "transform")
}

test "each quarter's sign has its letter and its numbers" {
  tab = open_game()
  expect tab.texts(css(".sign .letter")) == ["A", "D", "B", "C"]
  expect tab.texts(css(".sign .first")) == ["0", "3,221,225,472", "1,073,741,824", "2,147,483,648"]
  expect tab.texts(css(".sign .last"))
    == ["to 1,073,741,823", "to 4,294,967,295", "to 2,147,483,647", "to 3,221,225,471"]
  expect first_sign_place(tab) == "translate(240.0 240.0)"
}

test "from close by, each door has its number" {
  set_time_limit(120s)
  tab = open_game()
  for _ in 0..14 { tap_cell(tab, 0, 0, 2) }
  expect tab.texts(css(".door-number"))[..12].join(" ") == "0 1 14 15 16 19 3 2 13 12 17 18"
  expect tab.count(css(".sign")) == 0
}

test "a drag pans the map, and isn't a tap" {
  tab = open_game()
  tab.point_at(the_map(), 100.0, 100.0)
  tab.pointer_down()
  tab.point_at(the_map(), 160.0, 130.0)
  tab.pointer_up()
  tab.point_at(the_map(), 300.0, 300.0)
  expect first_sign_place(tab) == "translate(300.0 270.0)"
}

test "a touch that's canceled does nothing, and a pinch then zooms" {
  tab = open_game()
  tab.finger_down(the_map(), 100.0, 100.0)
  tab.cancel_touch()
  expect first_sign_place(tab) == "translate(240.0 240.0)"

  tab.finger_down(the_map(), 40.0, 40.0)
  tab.finger_down(the_map(), 140.0, 140.0, finger: 2)
  tab.finger_move(the_map(), 240.0, 240.0, finger: 2)
  expect tab.texts(css(".sign .last"))[0] == "to 268,435,455"
}

test "away from any marker, a slow touch is still a tap" {
  tab = open_round("First morning")
  finger_on(tab, css(".door-number", text: "7"))
  wait(1s)
  tab.finger_up()
  expect words(tab, ".doorstep .muted") == "No. 7"
}

test "the wheel zooms in, and back out" {
  tab = open_game()
  tab.scroll_by(the_map(), 0.0, -300.0)
  expect read_number(tab, ".controls b") < 65_536
  tab.scroll_by(the_map(), 0.0, 300.0)
  expect first_sign_place(tab) == "translate(240.0 240.0)"
}

test "the keys pan, go into a district and come back out" {
  tab = open_game()
  tab.press_in(the_map(), "left")
  tab.press("up")
  expect first_sign_place(tab) == "translate(276.7 276.7)"
  tab.press("enter")
  expect tab.texts(css(".sign .last"))[0] == "to 268,435,455"
  tab.press("0")
  expect first_sign_place(tab) == "translate(240.0 240.0)"
}

test "a double click flies into just one district" {
  set_time_limit(120s)
  tab = open_game()
  (is_reduced, pause) = each((false, 400ms), (true, 100ms))
  tab.set_reduced_motion(is_reduced)
  tap_cell(tab, 0, 0, 2)
  wait(pause)
  tab.pointer_down()
  tab.pointer_up()
  wait(1s)
  expect tab.texts(css(".sign .last"))[0] == "to 268,435,455"
}

test "quick presses of a zoom button add up" {
  set_time_limit(120s)
  tab = open_game()
  expect words(tab, ".controls b") == "65,536"
  tab.set_reduced_motion(false)
  for _ in 0..3 { tab.click("Zoom in") }
  wait(2s)
  expect words(tab, ".controls b") == "9,011"
}

// Where on the map a shape's top left corner is.
fn corner(tab: BrowserTab, selector: Str) -> (F64, F64) {
  spot = spot_on(tab, css(selector), across: 0.0, down: 0.0)
  (spot.x.round(), spot.y.round())
}

// The last sixteen houses are drawn, 200 pixels wide, with the very last in the middle of the map.
test "the houses and the quarters' colors are drawn where they belong" {
  tab = open_game()
  tab.click("Explore")
  tab.click("The end of the street")
  expect corner(tab, ".land.quarter-d") == (140.0, 340.0)
  expect corner(tab, ".land.quarter-a") == (-260.0, 340.0)
  expect corner(tab, ".doors") == (-260.0 + 78.0, 340.0 + 104.0)
}

fn has_crosshair(tab: BrowserTab) -> Bool { tab.is_visible(css(".crosshair")) }

test "a link shows no crosshair until the keyboard reaches the map" {
  tab = open_game(address: "/?round=11&deal=482913")
  expect not has_crosshair(tab)
  for _ in 0..2 { tab.press("tab") }
  expect tab.is_focused(the_map()) and has_crosshair(tab)
}

test "after a link or a reload, a first tap or click on a footpath brings up no crosshair" {
  set_time_limit(120s)
  tab = open_game(address: "/?round=7&deal=5")
  target = footpath(293, 474)
  is_touch = each(false, true)
  for _ in 0..2 {
    if is_touch { tab.tap(target) } else { tab.click(target) }
    expect words(tab, ".yours") == "3" and not has_crosshair(tab)
    tab.reload()
    wait(100ms)
  }

  for _ in 0..2 { tab.press("tab") }
  expect has_crosshair(tab)
}

type Opening = link | link_and_tab | list_by_mouse | list_by_key
type Gesture = click | tap | drag | held_finger | click_on_ground

fn open_by(tab: BrowserTab, opening: Opening) {
  tab.visit(if opening is :link | :link_and_tab { "/?round=6&deal=0" } else { "/" })
  wait(100ms)
  in_list = css(".rounds li:nth-child(6) button")
  match opening {
    :link => {}
    :link_and_tab => tab.press("tab")
    :list_by_mouse => tab.click(in_list)
    :list_by_key => tab.press_in(in_list, "enter")
  }
}

fn make(tab: BrowserTab, gesture: Gesture) {
  last_footpath = marker(6)
  match gesture {
    :click => tab.click(last_footpath)
    :tap => tab.tap(last_footpath)
    :drag => {
      tab.hover(last_footpath)
      tab.pointer_down()
      tab.point_at(the_map(), 5.0, 5.0)
      tab.pointer_up()
    }
    :held_finger => {
      finger_on(tab, last_footpath)
      wait(500ms)
      tab.finger_up()
    }
    :click_on_ground => tap_at(tab, 5.0, 5.0)
  }
}

test "however a round was opened, the crosshair is for keys, and never for a mouse or a finger" {
  set_time_limit(120s)
  opening = Opening.all[each(0..Opening.all.size)]
  tab = open_game()
  for gesture in Gesture.all {
    open_by(tab, opening)
    expect has_crosshair(tab) == (opening == :list_by_key)
    make(tab, gesture)
    expect not has_crosshair(tab)
    tab.press_in(the_map(), "left")
    expect has_crosshair(tab)
  }
}
