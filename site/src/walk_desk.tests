import test_tabs { BoundingBox, BrowserTab, css, wait }

import ./city { Address }
import ./helpers {
  choose_round, finger_on, footpath, is_inside, is_readable, letter_for, marker, marker_for,
  open_game, open_round, pieces, play, read_errand, read_number, spot_on, tap_at, tap_on, the_map,
  walk_the_shortest, walk_the_street, walk_to, words,
}
import ./walk { Errand, Move }

with test_tabs

test "each route round can be walked in the steps that it promises" {
  set_time_limit(120s)
  tab = open_round(each("Garden gates", "The long way round", "Four corners", "Postmaster general"))
  play(tab, planner.shortest(read_errand(tab)))
  expect words(tab, ".yours") == words(tab, ".fewest")
    and tab.count(css(".pin:not(.delivered)")) == 0
  expect words(tab, ".result p").starts_with("Nobody could do it in fewer.")
  tab.click("All rounds")
  expect tab.count(css(".earned")) == 3
}

test "a walk by the street alone is counted, and can be compared with the shortest" {
  tab = open_round("Four corners")
  errand = read_errand(tab)
  stops = (errand.letters + [errand.start]).sorted()
  (low, high) = (stops[0], stops[stops.size - 1])
  steps = high - low + min(errand.start - low, high - errand.start)
  extra = steps - read_number(tab, ".fewest")
  play(tab, planner.shortest(Errand { ..errand, paths: [] }))
  expect words(tab, ".result p")
    == "You could have saved {extra.with_commas()} steps. By the street alone, it takes {steps.with_commas()} steps."
  expect tab.count(css(".earned")) == 1 and tab.count(css(".gate.used")) == 0

  tab.click("Show the shortest")
  expect pieces(tab, ".trail.shortest") > 0 and tab.count(css(".gate.used")) >= 1
  tab.click("Show mine")
  expect tab.count(css(".shortest")) == 0 and tab.count(css(".gate.used")) == 0
  tab.click("Show the shortest")
  tab.click("Start over")
  expect words(tab, ".yours") == "0"
    and tab.count(css(".shortest")) == 0
    and read_errand(tab) == errand
  tab.click("All rounds")
  expect tab.count(css(".rounds li:nth-child(9) .earned")) == 1 and tab.count(css(".earned")) == 1
}

test "a footpath costs what its preview says, and can be undone in mid-stride" {
  tab = open_round("The long way round")
  errand = read_errand(tab)
  path = errand.paths[0]
  ends = [path.low, path.high].sorted_by(end => (end - errand.start).abs())
  steps = (ends[0] - errand.start).abs() + 1
  carrier = tab.attribute(css(".carrier"), "transform")

  tab.focus(marker_for(errand, :over_path(0)))
  expect words(tab, ".forecast b") == "{steps} steps" and pieces(tab, ".preview") == steps
  tab.set_reduced_motion(false)
  tab.press("enter")
  expect words(tab, ".yours") == "{steps}" and read_number(tab, ".position") == ends[1]

  wait(100ms)
  tab.click("Undo")
  expect words(tab, ".yours") == "0" and tab.is_disabled("Undo")
  expect tab.attribute(css(".carrier"), "transform") == carrier
}

// This round's square starts 16 houses east, and each house is 50 pixels wide.
test "letters are drawn on their houses, and footpaths on the hedge between theirs" {
  tab = open_round("The long way round")
  errand = read_errand(tab)
  for move in errand.moves() {
    (a, b) = match move {
      :to_letter(at) => (errand.letters[at], errand.letters[at])
      :over_path(at) => (errand.paths[at].low, errand.paths[at].high)
      else => panic("it has no marker")
    }

    (from, to) = (city.plot_of(a), city.plot_of(b))
    place = "translate({65 + 25 * (from.x + to.x - 32)}.0 {65 + 25 * (from.y + to.y)}.0)"
    expect (tab.attribute(marker_for(errand, move), "transform") else "").starts_with(place)
    is_turned = tab.count(
      css(`[aria-label="` + marker_for(errand, move) + `"] [transform="rotate(90)"]`)
    ) == 1
    expect is_turned == (from.y != to.y)
  }
}

test "a tap on the corner of a large letter counts, and one on empty ground doesn't" {
  tab = open_round("Garden gates")
  tap_at(tab, 5.0, 5.0)
  expect words(tab, ".yours") == "0"

  errand = read_errand(tab)
  corner = spot_on(tab, letter_for(errand.letters[0]), across: 0.0, down: 0.0)
  tap_at(tab, corner.x + 4.0, corner.y + 4.0)
  expect words(tab, ".yours") == "{(errand.letters[0] - errand.start).abs()}"
}

// Where a house of The long way round is on the map.
fn place_of_house(house: Address) -> Text {
  plot = city.plot_of(house)
  "translate({65 + 50 * (plot.x - 16)}.0 {65 + 50 * plot.y}.0)"
}

fn carrier_is_at(tab: BrowserTab, house: Address) -> Bool {
  (tab.attribute(css(".carrier"), "transform") else "").starts_with(place_of_house(house))
}

// A plain model of a move: each house that it steps to, in order.
fn doors_passed(errand: Errand, from: Address, move: Move) -> List<Address> {
  stops: List<Address> = match move {
    :to_letter(at) => [errand.letters[at]]
    :over_path(at) =>
      [errand.paths[at].low, errand.paths[at].high].sorted_by(end => (end - from).abs())
    else => panic("it has no marker")
  }

  var doors = List<Address>(), here = from
  while here != stops[0] {
    here += if here < stops[0] { 1 } else { -1 }
    doors.push(here)
  }

  doors + stops[1..]
}

fn expect_to_show(tab: BrowserTab, errand: Errand, doors: [Address]) {
  here = doors.last() else errand.start
  expect read_number(tab, ".yours") == doors.size
  expect read_number(tab, ".position") == here and carrier_is_at(tab, here)
  tags = List.filled_by(errand.letters.size, at => if doors.has(errand.letters[at]) {
    "✓"
  } else {
    "{at + 1}"
  })

  expect tab.texts(css(".bag .tag")) == tags and tab.texts(css(".pin text")) == tags
  expect (pieces(tab, ".trail.walked") > 0) == (doors.size > 0)
}

test "the desk and the map follow each move, and each undo takes back just one" {
  set_time_limit(120s)
  tab = open_round("The long way round")
  errand = read_errand(tab)
  expect tab.texts(css(".bag .tag + span")) == errand.letters.map(residents.name_at)

  // The nearest letter goes first, so that the walk isn't finished by accident.
  nearest = try [0, 1, 2, 3].min_by(at => (errand.letters[at] - errand.start).abs())
  var doors = List<Address>(), earlier = List<List<Address>>()
  for move in [Move.to_letter(nearest), :over_path(1), :over_path(1)] {
    earlier.push(doors)
    doors.append(doors_passed(errand, doors.last() else errand.start, move))
    tap_on(tab, marker_for(errand, move))
    expect_to_show(tab, errand, doors)
  }

  for before in reverse earlier {
    tab.click("Undo")
    expect_to_show(tab, errand, before)
  }
}

test "the carrier isn't left behind if motion is turned off in mid-stride" {
  tab = open_round("The long way round")
  tab.focus(marker_for(read_errand(tab), :over_path(0)))
  tab.set_reduced_motion(false)
  tab.press("enter")
  wait(50ms)
  tab.set_reduced_motion(true)
  tab.press("enter")
  wait(2s)
  expect carrier_is_at(tab, read_number(tab, ".position"))
}

test "a route that's copied from the shortest earns no stars, however often it's walked" {
  set_time_limit(120s)
  tab = open_round("Garden gates")
  walk_the_street(tab)
  for button in ["Show the shortest", "Show mine"] {
    tab.click(button)
    expect tab.count(css(".result .earned")) == 1
  }

  for _ in 0..2 {
    tab.click("Start over")
    walk_the_shortest(tab)
    expect words(tab, ".result p").starts_with("Nobody could do it in fewer.")
    expect tab.count(css(".result .stars")) == 0
  }

  tab.click("All rounds")
  expect tab.count(css(".earned")) == 1
}

// What a player can do between one finished walk and the next.
type Look = none_taken | left_showing | put_away
type Restart = same_errand | false_start | new_letters | from_the_list
data Turn { look: Look, restart: Restart, is_shortest: Bool }

// Walks Garden gates by the street and then takes these turns, checking the stars that each walk
// shows and saves. Returns how many are saved at the end.
fn stars_after(turns: [Turn]) -> Int {
  (tab, onlooker) = (open_round("Garden gates"), open_game())
  walk_the_street(tab)
  var has_looked = false, shown = 1, saved = 1
  for turn in turns {
    if turn.look != :none_taken {
      tab.click("Show the shortest")
      has_looked = true
    }

    if turn.look == :put_away { tab.click("Show mine") }
    expect tab.count(css(".result .earned")) == shown

    restart(tab, turn.restart)
    if turn.restart is :new_letters | :from_the_list { has_looked = false }
    expect tab.has_text(css(".desk"), "This walk is practice") == has_looked

    if turn.is_shortest { walk_the_shortest(tab) } else { walk_the_street(tab) }
    earned = walk.stars(read_number(tab, ".yours"), read_number(tab, ".fewest"))
    shown = if has_looked { 0 } else { earned }
    saved = max(saved, shown)
    expect tab.count(css(".result .earned")) == shown and onlooker.count(css(".earned")) == saved
    expect tab.is_visible(css(".result .stars")) == not has_looked
    expect tab.has_text(css(".result"), "“New letters” gives a round that counts") == has_looked
  }

  saved
}

fn restart(tab: BrowserTab, how: Restart) {
  match how {
    :same_errand => tab.click("Start over")
    :false_start => {
      tab.click("Start over")
      errand = read_errand(tab)
      nearer = [0, 1].sorted_by(at => (errand.letters[at] - errand.start).abs())[0]
      for button in ["Undo", "Start over"] {
        tap_on(tab, marker_for(errand, :to_letter(nearer)))
        tab.click(button)
      }
    }
    :new_letters => tab.click("New letters")
    :from_the_list => {
      tab.click("All rounds")
      choose_round(tab, "Garden gates")
    }
  }
}

test "a walk counts just when it was begun without seeing its errand's shortest" {
  set_time_limit(120s)
  first = Turn {
    look: Look.all[each(0..Look.all.size)],
    restart: Restart.all[each(0..Restart.all.size)],
    is_shortest: false,
  }

  is_copied = first.look != :none_taken and first.restart is :same_errand | :false_start
  second = Turn { look: :none_taken, restart: :same_errand, is_shortest: true }
  expect stars_after([first, second]) == if is_copied { 1 } else { 3 }
}

test "after practice, new letters earn stars again" {
  set_time_limit(120s)
  practice = Turn { look: :left_showing, restart: :false_start, is_shortest: true }
  afresh = Turn {
    look: :none_taken,
    restart: each(Restart.new_letters, Restart.from_the_list),
    is_shortest: true,
  }

  expect stars_after([practice, afresh]) == 3
}

test "starting over without looking still earns stars" {
  set_time_limit(120s)
  expect stars_after([Turn { look: :none_taken, restart: :same_errand, is_shortest: true }]) == 3
}

test "even on a phone, the price of a look is beside its button, and a practice walk says so" {
  set_time_limit(120s)
  tab = open_round("Garden gates")
  tab.resize(375, 560)
  wait(100ms)
  walk_the_street(tab)
  tab.scroll_by(css(".desk"), 0.0, 1000.0)
  expect words(tab, ".price")
    == "Once you've seen the shortest, later walks with these letters earn no stars."
  expect is_readable(tab, css(".price")) and is_readable(tab, "Show the shortest")

  tab.click("Show the shortest")
  tab.click("Start over")
  expect is_readable(tab, css(".practice"))
}

// The ways to ask what a move costs.
type Asking = pointer | tab_key | finger

fn ask_cost(tab: BrowserTab, target: Str, how: Asking) {
  match how {
    :pointer => tab.hover(target)
    :tab_key => {
      tab.focus(the_map())
      while not tab.is_focused(target) { tab.press("tab") }
    }
    :finger => {
      finger_on(tab, target)
      wait(500ms)
    }
  }
}

test "on a small laptop, the cost of the player's own footpath is in the window" {
  set_time_limit(120s)
  (link, house, cost) = each(
    ("/?round=12&deal=77", none, "Footpath between No. 715,827,903 and No. 2,147,483,584: 1 step"),
    ("/?round=11&deal=482913", some(378), "Footpath between No. 303 and No. 378: 1 step"),
  )
  tab = open_game(address: link, window: (1366, 650))
  if house is some(door) { walk_to(tab, door) }
  tab.click("Over the fence")
  ask_cost(tab, marker(1), each(Asking.pointer, Asking.tab_key))
  expect words(tab, ".forecast") == cost and is_readable(tab, css(".forecast"))
}

test "in a narrow window, there's a warning of a letter that's a billion steps away" {
  set_time_limit(120s)
  (width, height) = each((720, 790), (375, 560))
  how = each(Asking.pointer, Asking.tab_key, Asking.finger)
  tab = open_game(address: "/?round=9&deal=77", window: (width, height), has_touch: how == :finger)
  tab.scroll_by(css(".desk"), 0.0, each(0.0, 1000.0))
  letter = letter_for(715_827_883)
  ask_cost(tab, letter, how)
  expect words(tab, ".forecast") == "Letter for No. 715,827,883: 1,431,655,763 steps"
  expect is_readable(tab, css(".forecast")) and words(tab, ".yours") == "0"
  expect is_inside(tab.bounding_box(letter), tab.bounding_box(the_map()))
}

// The smallest, and those on either side of each change of layout, upright or not.
const windows = [(375, 560), (561, 560), (801, 560), (375, 769), (800, 800), (801, 801)]

// The rounds are the one with the longest numbers, and the one with the fullest desk.
test "however and wherever a cost is asked for, it can be read, and the map stays still and clear" {
  set_time_limit(120s)
  has_keys = each(false, true)
  how = each(Asking.pointer, Asking.tab_key, Asking.finger)
  link = if has_keys { "/?round=12&deal=77" } else { "/?round=10&deal=77" }
  tab = open_game(address: link, window: (375, 560), has_touch: how == :finger)
  if has_keys { tab.click("Over the fence") }
  target = marker(tab.count(css(".marker")))
  steps = words(tab, ".yours")
  for (width, height) in windows {
    tab.resize(width, height)
    window = BoundingBox { x: 0.0, y: 0.0, width: F64(width), height: F64(height) }
    for scrolled in [-1000.0, 40.0, 1000.0] {
      tab.scroll_by(css(".desk"), 0.0, scrolled)
      still = css("#map, .carrier, .scores")
      before = tab.bounding_boxes(still)
      ask_cost(tab, target, how)
      (forecast, map) = (tab.bounding_box(css(".forecast")), tab.bounding_box(the_map()))
      expect is_inside(forecast, window) and is_readable(tab, css(".forecast"))
      expect not tab.overflows_horizontally(css(".forecast")) and not forecast.overlaps(map)
      expect tab.bounding_boxes(still) == before and is_inside(tab.bounding_box(target), map)

      if how == :finger { tab.finger_up() }
      tab.focus(the_map())
    }
  }

  expect words(tab, ".yours") == steps
}

test "a mouse that rests on the map doesn't take Tab's forecast away, until it moves to a marker" {
  set_time_limit(120s)
  tab = open_game(address: "/?round=9&deal=77")
  tab.focus(the_map())
  for key in ["+", "+", "tab"] { tab.press(key) }
  first = letter_for(715_827_883)
  tab.hover(first)

  // Tab pans the map, so markers come and go under the pointer.
  for _ in 1..tab.count(css(".marker")) {
    tab.press("tab")
    wait(100ms)
    name = tab.name_of(css(".marker:focus")).replace("\u{a0}", " ")
    expect words(tab, ".forecast").starts_with("{name}: ")
  }

  tab.press("0")
  tab.hover(first)
  expect words(tab, ".forecast b") == "1,431,655,763 steps"
  tab.hover("All rounds")
  expect tab.count(css(".forecast")) == 0
}

// Taps each marker in turn, and returns what "Your steps" read after each.
fn steps_after(tab: BrowserTab, targets: [Text]) -> List<Int> {
  targets.map(target => {
    tap_on(tab, target)
    read_number(tab, ".yours")
  })
}

test "the shortest walk earns three stars, and one that's over 5% longer earns two" {
  set_time_limit(120s)
  tab = open_game(address: "/?round=6&deal=0")
  rest = [footpath(191, 490), letter_for(487), footpath(191, 490), letter_for(183)]
  expect steps_after(tab, [footpath(192, 277)] + rest) == [6, 8, 11, 15, 23]
  expect tab.count(css(".result .earned")) == 3
  expect words(tab, ".result p")
    == "Nobody could do it in fewer. By the street alone, it takes 393 steps."

  tab.click("Start over")
  expect steps_after(tab, [footpath(196, 275)] + rest).last() == some(25)
  expect tab.count(css(".result .earned")) == 2
  expect words(tab, ".result p").starts_with("You could have saved 2 steps.")
}

test "against a fewest of 23, a walk of 34 steps earns two stars, and one of 35 earns one" {
  set_time_limit(120s)
  tab = open_game(address: "/?round=6&deal=0")
  just_within = [
    footpath(196, 275), footpath(191, 490), letter_for(487), footpath(177, 492), footpath(191, 490),
  ]

  expect steps_after(tab, just_within).last() == some(34)
  expect tab.count(css(".result .earned")) == 2

  tab.click("Start over")
  just_over = [
    footpath(192, 277), footpath(192, 277), footpath(196, 275), footpath(177, 492), letter_for(487),
  ]

  expect steps_after(tab, just_over).last() == some(35)
  expect tab.count(css(".result .earned")) == 1
}

test "a letter that's been delivered has no forecast, and makes no move" {
  set_time_limit(120s)
  tab = open_game(address: "/?round=6&deal=0")
  delivered = letter_for(183)
  expect steps_after(tab, [delivered, footpath(192, 277)]).last() == some(99)
  expect words(tab, ".position b") == "No. 277"
  for how in [Asking.pointer, Asking.tab_key] {
    ask_cost(tab, letter_for(487), how)
    expect tab.count(css(".forecast, .preview")) == 2
    ask_cost(tab, delivered, how)
    expect tab.count(css(".forecast, .preview")) == 0
  }

  tab.press("enter")
  expect steps_after(tab, [delivered]) == [99]
}

test "showing a route's shortest leaves the map and the steps alone, and has no forecasts" {
  set_time_limit(120s)
  tab = open_game(address: "/?round=6&deal=0")
  _ = steps_after(tab, [letter_for(487), letter_for(183)])
  tab.click("Zoom in")
  zoomed = tab.attribute(footpath(191, 490), "transform")
  tab.click("Show the shortest")
  expect tab.attribute(footpath(191, 490), "transform") == zoomed and tab.is_enabled("Show all")
  expect words(tab, ".yours") == "519"
  tab.hover(footpath(191, 490))
  expect tab.count(css(".forecast, .preview")) == 0
}

test "on a phone, a move in a route round leaves the desk where it was scrolled to" {
  set_time_limit(120s)
  tab = open_game(address: "/?round=9&deal=77", window: (375, 560), has_touch: true)
  tab.scroll_by(css(".desk"), 0.0, 1000.0)
  scrolled = tab.bounding_boxes(css(".scores, .bag li"))
  tab.tap(letter_for(2_147_483_605))
  expect words(tab, ".yours") == "41" and tab.bounding_boxes(css(".scores, .bag li")) == scrolled
  expect is_readable(tab, css(".bag")) and not is_readable(tab, css(".scores"))
  expect tab.texts(css(".bag .tag")) == ["1", "2", "✓", "4", "5"]
}
