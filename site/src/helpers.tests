// Steps that the page tests share.
import test_tabs { BoundingBox, BrowserTab, css, open_blank_tab, wait }

import ./camera { Point }
import ./city { Address }
import ./districts { Square }
import ./errands { Mailbag }
import ./fences
import ./keys { Keys }
import ./planner
import ./sorting_office { SortingOffice }
import ./walk { Errand, Move, Walk }

// Deals just these letters, in a round with keys.
pub data Dealt { start: Address, letters: List<Address> }

pub fn Dealt.bag(self) -> Mailbag { Mailbag { start: @start, letters: @letters } }

pub Dealt is SortingOffice {
  fn deal(self, _keys: Keys, letters: Size, _seed: Int) -> Mailbag {
    expect letters == @letters.size
    @bag()
  }
}

// In round 11, its shortest walk spends both keys, and crosses one footpath twice.
pub const asking = Dealt { start: 392, letters: [308, 373, 418] }

pub fn asking_errand() -> Errand {
  asking.bag().errand(Keys { count: 2, square: Square { x: 16, y: 0, width: 16 } })
}

// In round 12, its letters are in three of the city's four great quarters.
pub const across_the_city = Dealt {
  start: 2_147_483_588,
  letters: [715_827_872, 715_827_900, 2_147_483_650, 3_579_139_453],
}

// In the usual window the map is 880 pixels square, so a district that's shown whole runs from 40
// to 840. A touch screen has larger buttons, which leave less room. Flights are turned off, since
// every frame of one would have to be drawn.
pub fn open_game(
  address: Str = "/",
  window: (Int, Int) = (384 + 880, 880 + 48),
  has_touch: Bool = false,
  browser: Str = "tab",
) -> BrowserTab {
  tab = open_blank_tab(browser: browser)
  if has_touch { tab.add_touch_screen() }
  tab.resize(window.0, window.1)
  tab.set_reduced_motion(true)
  tab.visit(address)
  wait(100ms)
  tab
}

pub fn choose_round(tab: BrowserTab, title: Str) { tab.click(css(".rounds strong", text: title)) }

pub fn open_round(title: Str) -> BrowserTab {
  tab = open_game()
  choose_round(tab, title)
  tab
}

pub fn open_on_phone(title: Str, width: Int, height: Int) -> BrowserTab {
  tab = open_game(window: (width, height), has_touch: true)
  choose_round(tab, title)
  tab
}

// These include the screens on either side of each change of layout.
pub const upright_screens = [
  (375, 560), (560, 560), (375, 768), (375, 769), (390, 700), (430, 932), (800, 800), (801, 801),
  (768, 1024), (1080, 1920),
]

// How many separate pieces a path on the map has.
pub fn pieces(tab: BrowserTab, selector: Str) -> Int {
  (tab.attribute(css(selector), "d") else "").bytes.count(letter => letter == 'M')
}

// The text of what matches, with plain spaces.
pub fn words(tab: BrowserTab, selector: Str) -> Text {
  tab.texts(css(selector)).join(" ").replace("\u{a0}", " ")
}

pub fn number_in(text: Str) -> Int {
  text.bytes.filter(byte => byte.is_digit()).utf8_lossy().to_int() else panic("no number in {text}")
}

pub fn read_number(tab: BrowserTab, selector: Str) -> Int { number_in(words(tab, selector)) }

// The number on the envelope.
pub fn written(tab: BrowserTab) -> Address { read_number(tab, ".address") }

pub fn is_inside(inner: BoundingBox, outer: BoundingBox) -> Bool {
  outer.x <= inner.x <= outer.x + outer.width - inner.width
    and outer.y <= inner.y <= outer.y + outer.height - inner.height
}

// Whether all that matches is in the part of the desk that shows. Something has to match.
pub fn is_readable(tab: BrowserTab, target: Str) -> Bool {
  (boxes, desk) = (tab.bounding_boxes(target), tab.bounding_box(css(".desk")))
  expect not boxes.is_empty()
  boxes.all(box => is_inside(box, desk))
}

// It waits first, since an answer slides into place as it arrives.
pub fn expect_readable(tab: BrowserTab, selectors: [Str]) {
  wait(1s)
  for selector in selectors { expect is_readable(tab, css(selector)) }
}

pub const invitation = "Send this page's address to give a friend the same letters."

pub fn stars_by_round(tab: BrowserTab) -> List<Int> {
  List.filled_by(12, row => tab.count(css(".rounds li:nth-child({row + 1}) .earned")))
}

// Where the player is, their steps and their keys, as the desk has them in a round with keys.
pub fn standing(tab: BrowserTab) -> (Int, Int, Int) {
  (read_number(tab, ".doorstep .muted"), read_number(tab, ".yours"), read_number(tab, ".keys b"))
}

// Where a house of The long way round is on the map.
fn place_of_house(house: Address) -> Text {
  plot = city.plot_of(house)
  "translate({65 + 50 * (plot.x - 16)}.0 {65 + 50 * plot.y}.0)"
}

pub fn carrier_is_at(tab: BrowserTab, house: Address) -> Bool {
  (tab.attribute(css(".carrier"), "transform") else "").starts_with(place_of_house(house))
}

// A marker is picked out by its label or, in a deal that isn't known, by its number. They're
// counted from 1, with the letters before the footpaths.
pub fn marker(number: Int) -> Text { css(":nth-child({number} of .marker)") }

pub fn footpath(low: Int, high: Int) -> Text {
  "Footpath between No.\u{a0}{low.with_commas()} and No.\u{a0}{high.with_commas()}"
}

pub fn letter_for(house: Int) -> Text { "Letter for No.\u{a0}{house.with_commas()}" }

pub fn marker_for(errand: Errand, move: Move) -> Text {
  match move {
    :to_letter(at) => letter_for(errand.letters[at])
    :over_path(at) => footpath(errand.paths[at].low, errand.paths[at].high)
    else => panic("it has no marker")
  }
}

pub fn marker_labels(tab: BrowserTab) -> List<Text> {
  List.filled_by(tab.count(css(".marker")), at => tab.name_of(marker(at + 1)))
}

pub fn the_map() -> Text { css(".map > svg") }

// Where on the map something is drawn: its middle, or else these shares of the way over it.
pub fn spot_on(tab: BrowserTab, target: Str, across: F64 = 0.5, down: F64 = 0.5) -> Point {
  (map, box) = (tab.bounding_box(the_map()), tab.bounding_box(target))
  Point { x: box.x + across * box.width - map.x, y: box.y + down * box.height - map.y }
}

// The pause keeps two taps from being taken for a double click.
pub fn tap_at(tab: BrowserTab, x: F64, y: F64) {
  wait(1s)
  tab.point_at(the_map(), x, y)
  tab.pointer_down()
  tab.pointer_up()
}

// Taps a cell of the square that's shown, as if that were a grid this many cells across.
pub fn tap_cell(tab: BrowserTab, column: Int, row: Int, across: Int) {
  size = 800.0 / F64(across)
  tap_at(tab, 40.0 + (F64(column) + 0.5) * size, 40.0 + (F64(row) + 0.5) * size)
}

pub fn tap_on(tab: BrowserTab, target: Str) {
  spot = spot_on(tab, target)
  tap_at(tab, spot.x, spot.y)
}

// Puts a finger on the map, `aside` pixels to the right of the middle of something.
pub fn finger_on(tab: BrowserTab, target: Str, aside: F64 = 0.0) {
  spot = spot_on(tab, target)
  tab.finger_down(the_map(), spot.x + aside, spot.y)
}

pub fn tap_door(tab: BrowserTab, house: Int) {
  tap_on(tab, css(".door-number", text: house.with_commas()))
}

// A footpath that the player has opened may stand on a sign, and would take the tap.
fn tap_beside_markers(tab: BrowserTab, target: Str) {
  if tab.count(css(".marker")) == 0 { return tap_on(tab, target) }
  (map, box, markers) =
    (tab.bounding_box(the_map()), tab.bounding_box(target), tab.bounding_boxes(css(".marker")))
  spots = [0.0, -0.5, 0.5, -1.0, 1.0].map(aside => BoundingBox {
    x: box.x + (0.5 + aside) * box.width - 6.0,
    y: box.y - 6.0,
    width: 12.0,
    height: 12.0,
  })

  spot =
    spots.first_where(it => not markers.any(other => other.overlaps(it))) else panic("it's covered")
  tap_at(tab, spot.x + 6.0 - map.x, spot.y + 6.0 - map.y)
}

// Follows the signs to a house, as a player would, and knocks.
pub fn find(tab: BrowserTab, house: Int) {
  while tab.count(css(".sign")) > 0 {
    lasts = tab.texts(css(".sign .last")).filter(last => number_in(last) >= house)
    text = lasts.min_by(last => number_in(last)) else panic("no sign has {house}")
    tap_beside_markers(tab, css(".sign .last", text: text))
  }

  tap_door(tab, house)
}

// Goes up to see the whole round, and then follows the signs.
pub fn walk_to(tab: BrowserTab, house: Int) {
  tab.press_in(the_map(), "0")
  find(tab, house)
}

// Goes down from the whole of a find-the-door round, a quarter at a time, and knocks. It needs no
// signs, and suits a map of any size.
pub fn knock_at(tab: BrowserTab, house: Address) {
  tab.press_in(the_map(), "0")
  (map, plot) = (tab.bounding_box(the_map()), city.plot_of(house))
  shown = min(map.width, map.height) / 1.1
  for level in reverse 2..=tab.count(css(".postcode li")) {
    across = if level == 2 { 4 } else { 2 }
    cell = 2.pow(level) / across
    offsets =
      [plot.x, plot.y].map(at => ((F64(at / cell % across) + 0.5) / F64(across) - 0.5) * shown)
    tap_at(tab, map.width / 2.0 + offsets[0], map.height / 2.0 + offsets[1])
  }
}

// Taps each marker in turn, and returns what "Your steps" read after each.
pub fn steps_after(tab: BrowserTab, targets: [Text]) -> List<Int> {
  targets.map(target => {
    tap_on(tab, target)
    read_number(tab, ".yours")
  })
}

// Works out a route round's errand from what the page shows.
pub fn read_errand(tab: BrowserTab) -> Errand {
  letters = tab.texts(css(".bag b")).map(text => city.Address(number_in(text)))
  var errand = Errand { start: read_number(tab, ".position"), letters, paths: [] }
  for label in marker_labels(tab)[letters.size..] {
    (low, high) = label.cut_text(" and ")
    errand.paths.push(
      fences.footpath(number_in(low), number_in(high else "")) else panic("{label} is no shortcut")
    )
  }

  errand
}

pub fn play(tab: BrowserTab, plan: Walk) {
  var so_far = Walk(plan.errand)
  for leg in plan.legs {
    move = plan.errand.moves().first_where(choice => so_far.leg_for(choice) == leg)
      else panic("every leg is a move")
    tap_on(tab, marker_for(plan.errand, move))
    so_far.go(move)
  }
}

pub fn walk_the_shortest(tab: BrowserTab) { play(tab, planner.shortest(read_errand(tab))) }

pub fn walk_the_street(tab: BrowserTab) {
  play(tab, planner.shortest(Errand { ..read_errand(tab), paths: [] }))
}
