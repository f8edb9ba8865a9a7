// Steps that the page tests share.
import test_tabs { BoundingBox, BrowserTab, css, open_blank_tab, wait }

import ./city { Address }
import ./districts { Square }
import ./errands { Mailbag }
import ./fences
import ./keys { Keys }
import ./planner
import ./sorting_office { SortingOffice }
import ./walk { Errand, Move, Walk }

// The errand of the ticket's cases 1 to 5, in round 11.
pub fn asking_errand() -> Errand {
  Errand {
    start: 392,
    letters: [308, 373, 418],
    paths: [],
    keys: Keys { count: 2, square: Square { x: 16, y: 0, width: 16 } },
  }
}

// Deals just these letters, in a round with keys.
pub data Dealt { start: Address, letters: List<Address> }

pub Dealt is SortingOffice {
  fn deal(self, _keys: Keys, letters: Size, _seed: Int) -> Mailbag {
    expect letters == @letters.size
    Mailbag { start: @start, letters: @letters }
  }
}

pub const asking = Dealt { start: 392, letters: [308, 373, 418] }

pub fn the_map() -> Text { css(".map > svg") }

// The map is 880 pixels square, so a district that's shown whole runs from 40 to 840. Flights are
// turned off, since every frame of one would have to be drawn.
pub fn open_game(address: Str = "/", browser: Str = "tab") -> BrowserTab {
  tab = open_blank_tab(browser: browser)
  tab.resize(384 + 880, 880 + 48)
  tab.set_reduced_motion(true)
  tab.visit(address)
  wait(100ms)
  tab
}

// The pause keeps two taps from being taken for a double click.
pub fn tap_at(tab: BrowserTab, x: F64, y: F64) {
  wait(1s)
  tab.point_at(the_map(), x, y)
  tab.pointer_down()
  tab.pointer_up()
}

// Taps a cell of the square that's shown, as if that were a grid this many cells across.
pub fn tap_cell(tab: BrowserTab, column: Int, row: Int, across: Int) {
  size = 800.0 / F64(across)
  tap_at(tab, 40.0 + (F64(column) + 0.5) * size, 40.0 + (F64(row) + 0.5) * size)
}

// How many separate pieces a path on the map has.
pub fn pieces(tab: BrowserTab, selector: Str) -> Int {
  (tab.attribute(css(selector), "d") else "").bytes.count(letter => letter == 'M')
}

// The text of what matches, with plain spaces.
pub fn words(tab: BrowserTab, selector: Str) -> Text {
  tab.texts(css(selector)).join(" ").replace("\u{a0}", " ")
}

pub fn number_in(text: Str) -> Int {
  text.bytes.filter(byte => byte.is_digit()).utf8_lossy().to_int() else panic("no number in {text}")
}

// Taps the map where something is drawn.
pub fn tap_on(tab: BrowserTab, target: Str) {
  (map, box) = (tab.bounding_box(the_map()), tab.bounding_box(target))
  tap_at(tab, box.x + box.width / 2.0 - map.x, box.y + box.height / 2.0 - map.y)
}

pub fn tap_door(tab: BrowserTab, house: Int) {
  tap_on(tab, css(".door-number", text: house.with_commas()))
}

// A footpath that the player has opened may stand on a sign, and would take the tap.
fn tap_beside_markers(tab: BrowserTab, target: Str) {
  if tab.count(css(".marker")) == 0 { return tap_on(tab, target) }
  (map, box, markers) =
    (tab.bounding_box(the_map()), tab.bounding_box(target), tab.bounding_boxes(css(".marker")))
  spots = [0.0, -0.5, 0.5, -1.0, 1.0].map(aside => BoundingBox {
    x: box.x + (0.5 + aside) * box.width - 6.0,
    y: box.y - 6.0,
    width: 12.0,
    height: 12.0,
  })

  spot = spots.first_where(it => not markers.any(marker => marker.overlaps(it)))
    else panic("it's covered")
  tap_at(tab, spot.x + 6.0 - map.x, spot.y + 6.0 - map.y)
}

// Follows the signs to a house, as a player would, and knocks.
pub fn find(tab: BrowserTab, house: Int) {
  while tab.count(css(".sign")) > 0 {
    lasts = tab.texts(css(".sign .last")).filter(last => number_in(last) >= house)
    text = lasts.min_by(last => number_in(last)) else panic("no sign has {house}")
    tap_beside_markers(tab, css(".sign .last", text: text))
  }

  tap_door(tab, house)
}

// Goes up to see the whole round, and then follows the signs.
pub fn walk_to(tab: BrowserTab, house: Int) {
  tab.press_in(the_map(), "0")
  find(tab, house)
}

pub fn open_round(title: Str) -> BrowserTab {
  tab = open_game()
  tab.click(css(".rounds strong", text: title))
  tab
}

// These include the screens on either side of each change of layout.
pub const upright_screens = [
  (375, 560), (560, 560), (375, 768), (375, 769), (390, 700), (430, 932), (800, 800), (801, 801),
  (768, 1024), (1080, 1920),
]

// A touch screen has larger buttons, which leave less room.
pub fn open_sized(address: Str, width: Int, height: Int, has_touch: Bool = true) -> BrowserTab {
  tab = open_blank_tab()
  if has_touch { tab.add_touch_screen() }
  tab.resize(width, height)
  tab.set_reduced_motion(true)
  tab.visit(address)
  wait(100ms)
  tab
}

pub fn open_on_phone(title: Str, width: Int, height: Int) -> BrowserTab {
  tab = open_sized("/", width, height)
  tab.click(css(".rounds strong", text: title))
  tab
}

// Puts a finger on the map, `aside` pixels to the right of the middle of something.
pub fn finger_on(tab: BrowserTab, target: Str, aside: F64 = 0.0) {
  (map, box) = (tab.bounding_box(the_map()), tab.bounding_box(target))
  tab.finger_down(
    the_map(),
    box.x + box.width / 2.0 - map.x + aside,
    box.y + box.height / 2.0 - map.y,
  )
}

pub fn is_inside(inner: BoundingBox, outer: BoundingBox) -> Bool {
  outer.x <= inner.x <= outer.x + outer.width - inner.width
    and outer.y <= inner.y <= outer.y + outer.height - inner.height
}

// Whether all of something is in the part of the desk that shows.
pub fn is_readable(tab: BrowserTab, target: Str) -> Bool {
  is_inside(tab.bounding_box(target), tab.bounding_box(css(".desk")))
}

// Goes down from the whole of a find-the-door round, a quarter at a time, and knocks. It needs no
// signs, and suits a map of any size.
pub fn knock_at(tab: BrowserTab, house: Address) {
  tab.press_in(the_map(), "0")
  (map, plot) = (tab.bounding_box(the_map()), city.plot_of(house))
  shown = min(map.width, map.height) / 1.1
  for level in reverse 2..=tab.count(css(".postcode li")) {
    across = if level == 2 { 4 } else { 2 }
    cell = 2.pow(level) / across
    offsets =
      [plot.x, plot.y].map(at => ((F64(at / cell % across) + 0.5) / F64(across) - 0.5) * shown)
    tap_at(tab, map.width / 2.0 + offsets[0], map.height / 2.0 + offsets[1])
  }
}

// Works out a route round's errand from what the page shows.
pub fn read_errand(tab: BrowserTab) -> Errand {
  letters = tab.texts(css(".bag b")).map(text => city.Address(number_in(text)))
  var errand = Errand { start: number_in(words(tab, ".position")), letters, paths: [] }
  for position in letters.size..tab.count(css(".marker")) {
    label = tab.name_of(css(":nth-child({position + 1} of .marker)"))
    (low, high) = label.cut_text(" and ")
    errand.paths.push(
      fences.footpath(number_in(low), number_in(high else "")) else panic("{label} is no shortcut")
    )
  }

  errand
}

pub fn footpath(low: Int, high: Int) -> Text {
  "Footpath between No.\u{a0}{low.with_commas()} and No.\u{a0}{high.with_commas()}"
}

pub fn letter_for(house: Int) -> Text { "Letter for No.\u{a0}{house.with_commas()}" }

pub fn marker_for(errand: Errand, move: Move) -> Text {
  match move {
    :to_letter(at) => letter_for(errand.letters[at])
    :over_path(at) => footpath(errand.paths[at].low, errand.paths[at].high)
    else => panic("it has no marker")
  }
}

pub fn play(tab: BrowserTab, plan: Walk) {
  var so_far = Walk(plan.errand)
  for leg in plan.legs {
    move = plan.errand.moves().first_where(choice => so_far.leg_for(choice) == leg)
      else panic("every leg is a move")
    tap_on(tab, marker_for(plan.errand, move))
    so_far.go(move)
  }
}

pub fn walk_the_shortest(tab: BrowserTab) { play(tab, planner.shortest(read_errand(tab))) }

pub fn walk_the_street(tab: BrowserTab) {
  play(tab, planner.shortest(Errand { ..read_errand(tab), paths: [] }))
}
