import test_tabs { BrowserTab, css }

import ./city { Address, Side }
import ./fences { Hint }
import ./helpers {
  choose_round, find, is_inside, knock_at, number_in, open_game, open_round, read_number, spot_on,
  tap_at, tap_cell, tap_door, tap_on, the_map, words, written,
}
import ./rounds { Round }

with test_tabs

test "the first morning's letters go to the doors that have their numbers" {
  tab = open_round("First morning")
  for letter in 1..=3 {
    expect words(tab, ".tally") == "Letter {letter} of 3 · 0 wrong doors"
    house = written(tab)
    expect words(tab, ".postcode li") == "{Char("ABCD"[house / 4])} {Char("ABCD"[house % 4])}"
    recipient = words(tab, ".recipient")

    // Knocking again isn't a wrong door for the next letter.
    find(tab, house)
    tap_door(tab, house)
    expect words(tab, ".doorstep strong") == recipient
      and words(tab, ".remark") == "“For me? Thank you!”"
  }

  expect words(tab, ".result p") == "You delivered 3 letters, and knocked at 0 wrong doors."
  expect tab.count(css(".result .earned")) == 3
}

test "a wrong door gives its own postcode, and doesn't take the letter" {
  tab = open_round("First morning")
  house = written(tab)
  tap_cell(tab, if house == 14 { 3 } else { 2 }, 0, 4)
  expect words(tab, ".remark")
    == "“Not for me, sorry. My postcode is D {if house == 14 { "D" } else { "C" }}.”"

  // This house is faded, since it's off the beat.
  tap_at(tab, 860.0, 100.0)
  expect words(tab, ".tally") == "Letter 1 of 3 · 1 wrong door" and written(tab) == house
}

test "the postcode lights up on the right track, and a wrong turn can be taken back" {
  tab = open_round("The Old Town")
  plot = city.plot_of(written(tab))
  expect tab.count(css(".postcode li")) == 5 and tab.count(css(".known")) == 0
  tap_cell(tab, plot.x, plot.y, 32)
  expect tab.count(css(".known")) == 1 and tab.count(css(".choosing:nth-child(2)")) == 1

  tap_cell(tab, 15 - plot.x % 16, plot.y % 16, 16)
  expect tab.count(css(".known")) == 1 and tab.count(css(".choosing:nth-child(3)")) == 1
  tab.click(css(".primary", text: "Back on track"))
  expect tab.count(css(".primary")) == 0
  tap_cell(tab, plot.x % 16, plot.y % 16, 16)
  expect tab.count(css(".known")) == 2
}

test "a smudged letter is delivered by asking its neighbor" {
  tab = open_round("Rainy day")
  find(tab, written(tab))
  expect words(tab, ".remark") == "“That's for my neighbor.”"
  expect words(tab, ".gossip").contains("is {words(tab, ".recipient")} at")
  tap_door(tab, read_number(tab, ".gossip"))
  expect words(tab, ".tally") == "Letter 2 of 2 · 0 wrong doors"
}

test "a citywide postcode shows all sixteen letters, each in its quarter's color" {
  tab = open_round("Pen pals")
  house = written(tab)
  letters = List.filled_by(16, depth => "{Char("ABCD"[(house >> (30 - 2 * depth)) % 4])}")
  expect tab.texts(css(".postcode li")) == letters
  for letter in ["A", "B", "C", "D"] {
    expect tab.texts(css(".postcode .quarter-{letter.lower_ascii()}"))
      == letters.filter(other => other == letter)
  }
}

test "the first pen pal points the way to the second" {
  set_time_limit(120s)
  tab = open_round("Pen pals")
  find(tab, written(tab))
  expect read_number(tab, ".gossip") == written(tab)
  tap_door(tab, written(tab))
  expect tab.count(css(".result .earned")) == 3
}

test "at night, only a knock shows a number or lights the postcode" {
  tab = open_round("Lights out")
  next_door = written(tab) ^ 1
  plot = city.plot_of(next_door)
  expect tab.count(css(".sign")) == 0
  tap_cell(tab, plot.x % 8, plot.y % 8, 8)
  expect tab.count(css(".door-number")) == 0 and tab.count(css(".known")) == 0
  tap_cell(tab, plot.x % 4, plot.y % 4, 4)
  expect words(tab, ".door-number") == "{next_door}" and tab.count(css(".known")) == 2
}

// The beat is Nos. 192 to 255. The street comes up into it from No. 191, at its south-east corner.
test "at night, the lantern hangs where the street comes in" {
  tab = open_round("Lights out")
  expect tab.attribute(css(".lantern"), each("cx", "cy"))?.to_float()?.round() == some(800.0)

  // The street comes into quarter D, which is in the north-east, at its north-west corner.
  tap_cell(tab, 1, 0, 2)
  expect tab.attribute(css(".lantern"), "cx") == "0" and tab.attribute(css(".lantern"), "cy") == "0"
}

test "just two rounds are played in the dark, and those have no signs or numbers" {
  set_time_limit(120s)
  tab = open_game()
  var dark = List<Text>()
  for title in tab.texts(css(".rounds strong")) {
    choose_round(tab, title)
    is_dark = tab.count(css("main.dark")) == 1
    if is_dark { dark.push(title) }
    expect (tab.count(css(".lantern")) == 1) == is_dark
    if tab.count(css(".envelope")) == 1 {
      expect (tab.count(css(".sign, .door-number")) == 0) == is_dark
    }

    tab.click("All rounds")
    expect tab.count(css("main.dark")) == 0
  }

  expect dark == ["Lights out", "Dead of night"]
}

// A district's corners, clockwise from the north-west, as a column and a row.
const corners = [(0, 0), (1, 0), (1, 1), (0, 1)]

// How the street goes round a district: the corner that it comes in at, and 1 if it then turns
// clockwise or else -1. This is what a player is taught, and uses none of the game's code.
data Fold { entrance: Int, turn: Int }

fn Fold.corner_of(self, letter: u8) -> (Int, Int) {
  corners[(@entrance + @turn * Int(letter - 'A')).floor_mod(4)]
}

fn Fold.inside(self, letter: u8) -> Fold {
  match letter {
    'A' => Fold { entrance: @entrance, turn: -@turn }
    'D' => Fold { entrance: @entrance + 2, turn: -@turn }
    else => self
  }
}

fn lantern_corner(tab: BrowserTab) -> (Int, Int) {
  (x, y) = (tab.attribute(css(".lantern"), "cx"), tab.attribute(css(".lantern"), "cy"))
  (if x == "0" { 0 } else { 1 }, if y == "0" { 0 } else { 1 })
}

// Knocks at the door that the envelope's postcode leads to, without looking at its number.
fn follow_postcode(tab: BrowserTab) {
  tab.press_in(the_map(), "0")
  postcode = tab.texts(css(".postcode li")).map(letter => letter[0])
  var fold = Fold {
    entrance: corners.find(lantern_corner(tab)) else panic("it's a corner"),
    turn: if words(tab, ".fold span").contains("counterclockwise") { -1 } else { 1 },
  }

  for letter in postcode[..postcode.size - 2] {
    (column, row) = fold.corner_of(letter)
    tap_cell(tab, column, row, 2)
    fold = fold.inside(letter)
    expect lantern_corner(tab) == fold.corner_of('A') and tab.count(css(".sign")) == 0
  }

  // The last two letters pick one of the sixteen houses that are now in view.
  (block, door) = (postcode[postcode.size - 2], postcode[postcode.size - 1])
  (outer, inner) = (fold.corner_of(block), fold.inside(block).corner_of(door))
  tap_cell(tab, 2 * outer.0 + inner.0, 2 * outer.1 + inner.1, 4)
}

test "Lights out can be played by the postcode and the fold alone" {
  tab = open_round("Lights out")
  for _ in 0..3 { follow_postcode(tab) }
  expect words(tab, ".result p") == "You delivered 3 letters, and knocked at 0 wrong doors."
}

test "Dead of night can be played by the postcode, the fold and a neighbor's arrow" {
  set_time_limit(120s)
  tab = open_round("Dead of night")
  for _ in 0..3 {
    expect tab.count(css(".smudge")) == 0 and tab.count(css(".postcode li")) == 6
    follow_postcode(tab)
    expect words(tab, ".tally") == "Letter 2 of 2 · 0 wrong doors"
      and tab.count(css(".smudge")) == 1

    follow_postcode(tab)
    expect words(tab, ".remark") == "“That's for my neighbor.”" and tab.count(css(".known")) == 6
    (recipient, house) = (words(tab, ".recipient"), read_number(tab, ".gossip"))
    numbers = tab.texts(css(".door-number")).map(text => number_in(text))
    expect numbers.has(written(tab)) and not numbers.has(house)

    tap_on(tab, css(".door-mark path"))
    expect words(tab, ".doorstep strong") == recipient
      and read_number(tab, ".doorstep .muted") == house
    expect words(tab, ".result p") == "You delivered 2 letters, and knocked at 0 wrong doors."
    tab.click("New letters")
  }
}

test "a wrong door at dead of night tells how much of the postcode is right, and the way back" {
  tab = open_round("Dead of night")

  // This house's postcode differs from the letter's only in the fourth place.
  house = written(tab) ^ 16
  plot = city.plot_of(house)
  for across in [64, 32, 16, 8, 4] { tap_cell(tab, plot.x % across, plot.y % across, across) }
  postcode = [1024, 256, 64, 16, 4, 1].map(size => "{Char("ABCD"[house / size % 4])}").join(" ")
  expect words(tab, ".remark") == "“Not for me, sorry. My postcode is {postcode}.”"
  expect tab.count(css(".known")) == 3

  tab.click(css(".primary", text: "Back on track"))
  right = city.plot_of(written(tab))
  for across in [8, 4] { tap_cell(tab, right.x % across, right.y % across, across) }
  expect words(tab, ".tally") == "Letter 2 of 2 · 1 wrong door"
}

fn is_told_astray(tab: BrowserTab) -> Bool {
  tab.count(css(".primary", text: "Back on track")) == 1
}

test "at night, a player who is one door off isn't told that they're astray" {
  tab = open_round("Lights out")
  plot = city.plot_of(written(tab) ^ 1)
  for across in [8, 4] { tap_cell(tab, plot.x % across, plot.y % across, across) }
  expect not is_told_astray(tab)
}

test "a player who steers over the fence, as the neighbor says, isn't told that they're astray" {
  set_time_limit(120s)
  tab = open_round("Rainy day")
  find(tab, written(tab))
  gossip = words(tab, ".gossip")
  for (side, key) in [("north", "up"), ("east", "right"), ("south", "down"), ("west", "left")] {
    if not gossip.contains("to the {side},") { continue }
    for _ in 0..5 { tab.press_in(the_map(), key) }
  }

  expect not is_told_astray(tab)
  tab.press("enter")
  expect words(tab, ".tally") == "Letter 2 of 2 · 0 wrong doors"
}

test "however far off a wrong door is, Back on track shows a whole district that has the right one" {
  set_time_limit(120s)
  tab = open_round("Dead of night")
  wrong_places = each(1..=6)
  (wrong, right) =
    (city.plot_of(written(tab) ^ 4.pow(wrong_places - 1)), city.plot_of(written(tab)))
  for across in [64, 32, 16, 8, 4] { tap_cell(tab, wrong.x % across, wrong.y % across, across) }
  expect is_told_astray(tab) == (wrong_places > 2)

  tab.click("Back on track")
  expect not is_told_astray(tab)
  expect tab.bounding_box(css(".lantern")).overlaps(tab.bounding_box(the_map()))
  for across in [64, 32, 16, 8].filter(width => width <= 2.pow(wrong_places)) + [4] {
    tap_cell(tab, right.x % across, right.y % across, across)
  }

  expect words(tab, ".tally") == "Letter 2 of 2 · 1 wrong door"
}

fn finish_old_town() -> BrowserTab {
  tab = open_round("The Old Town")
  for _ in 0..3 {
    find(tab, written(tab))
    tab.press_in(the_map(), "0")
  }

  tab
}

test "once the bag is empty, a tap that nobody answers doesn't move the map" {
  set_time_limit(120s)
  tab = finish_old_town()
  for _ in 0..3 { tap_cell(tab, 0, 0, 2) }
  before = tab.bounding_box(css(".door-number", text: "5"))
  tap_door(tab, 5)
  expect tab.bounding_box(css(".door-number", text: "5")) == before
}

test "a tap on a door moves the map just when its resident tells of someone out of view" {
  set_time_limit(120s)
  is_finished = each(false, true)
  tab = if is_finished { finish_old_town() } else { open_round("The Old Town") }

  // Of these, only No. 7 has its back fence inside the 16 houses that are shown.
  for house in [5, 7, 12] {
    tab.press_in(the_map(), "0")
    for _ in 0..3 { tap_cell(tab, 0, 0, 2) }
    before = tab.bounding_box(css(".district-frame"))
    tap_door(tab, house)
    is_answered = words(tab, ".doorstep .muted") == "No. {house}"
    expect is_answered == not is_finished
    expect (tab.bounding_box(css(".district-frame")) != before) == (is_answered and house != 7)
  }
}

test "Back on track doesn't call the player away from the second pen pal, and leads back to them" {
  set_time_limit(120s)
  tab = open_round("Pen pals")
  first = written(tab)
  find(tab, first)
  expect not is_told_astray(tab)

  tab.click("Show all")
  tab.click("Back on track")
  for house in [first, written(tab)] {
    plate = tab.bounding_box(css(".door-number", text: house.with_commas()))
    expect is_inside(plate, tab.bounding_box(the_map()))
  }

  tap_door(tab, written(tab))
  expect words(tab, ".result p") == "You delivered 2 letters, and knocked at 0 wrong doors."
}

// Where on the map the house on one side of the ringed one is, while the doors are showing.
fn beside_ring(tab: BrowserTab, side: Side) -> (F64, F64) {
  ring = spot_on(tab, css(".door-mark circle"))
  plot = tab.bounding_box(css(".district-frame path:first-child")).width / 4.0
  (ring.x + F64(side.dx) * plot, ring.y + F64(side.dy) * plot)
}

// Who it is that names the recipient.
type Teller = wrong_door | written_number | last_recipient

// Plays on until that kind of resident has named the recipient of the letter in hand.
fn hear_from(tab: BrowserTab, title: Str, teller: Teller) -> Hint {
  square = Round.all.first_where(round => round.title == title)?.square() else panic("no {title}")
  loop {
    on_envelope = written(tab)
    is_smudged = tab.count(css(".smudge")) == 1
    own = fences.back_fence(on_envelope)
    recipient = if is_smudged { own?.neighbor else panic("it has a fence") } else { on_envelope }
    found = match teller {
      :last_recipient => own
      :written_number => if is_smudged { own } else { none }
      :wrong_door => Side.all
        .filter_map(side => fences.back_fence(try city.neighbor(recipient, side)))
        .filter(hint => hint.neighbor == recipient and hint.house != on_envelope)
        .first_where(hint => square.has(city.plot_of(hint.house)))
    }

    if found is some(hint) {
      knock_at(tab, hint.house)
      expect words(tab, ".gossip").contains("is {words(tab, ".recipient")} at")
      return hint
    }

    if teller == :written_number {
      knock_at(tab, recipient)
    } else {
      tab.click("All rounds")
      choose_round(tab, title)
    }
  }
}

test "whoever names the recipient, Back on track shows both their doors, from anywhere" {
  set_time_limit(120s)
  (title, teller) = each(
    ("Rainy day", Teller.written_number),
    ("Dead of night", Teller.written_number),
    ("Pen pals", Teller.last_recipient),
    ("First morning", Teller.wrong_door),
    ("The Old Town", Teller.wrong_door),
    ("Lights out", Teller.wrong_door),
    ("Rainy day", Teller.wrong_door),
  )
  tab = open_round(title)
  hint = hear_from(tab, title, teller)
  expect not is_told_astray(tab)

  for keys in ["0", "- - left up", "0 + + + + + + right"] {
    for key in keys.words() { tab.press_in(the_map(), key) }
    tab.click("Back on track")
    (x, y) = beside_ring(tab, hint.side)
    expect 100.0 <= x <= 780.0 and 100.0 <= y <= 780.0
    expect is_inside(tab.bounding_box(css(".door-mark circle")), tab.bounding_box(the_map()))
    expect tab.count(css(".door-number")) > 0 and not is_told_astray(tab)
  }

  (x, y) = beside_ring(tab, hint.side)
  tap_at(tab, x, y)
  expect words(tab, ".remark") == "“For me? Thank you!”"
    and read_number(tab, ".doorstep .muted") == hint.neighbor
}

test "Back on track lights once the named door is off the screen, or too far away to knock at" {
  set_time_limit(120s)
  tab = open_round("Pen pals")
  hint = hear_from(tab, "Pen pals", :last_recipient)
  tab.press_in(the_map(), "-")
  expect tab.count(css(".door-number")) == 0 and is_told_astray(tab)
  tab.press("+")

  // Backing away from the fence keeps the middle of the map out of the recipient's district.
  away = ["down", "left", "up", "right"][Int(hint.side)]
  for _ in 0..10 {
    (x, y) = beside_ring(tab, hint.side)
    expect is_told_astray(tab) == not (0.0 < x < 880.0 and 0.0 < y < 880.0)
    tab.press(away)
  }

  expect is_told_astray(tab)
}

test "once the hint names someone else, Back on track gives nothing away" {
  set_time_limit(120s)
  tab = open_round("Rainy day")
  hint = hear_from(tab, "Rainy day", :written_number)

  // The recipient's own hint is of no use for the next letter, and nor is a far-off stranger's.
  knock_at(tab, each(hint.neighbor, 0))
  tab.click("Show all")
  tab.click("Back on track")
  expect tab.is_disabled("Show all") and tab.count(css(".door-number")) == 0
}
