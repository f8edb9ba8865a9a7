import test_tabs { BrowserTab, css, open_tab }

import ./helpers {
  choose_round, find, footpath, letter_for, marker_labels, number_in, open_game, open_round,
  read_errand, read_number, tap_on, the_map, walk_the_shortest, walk_the_street, walk_to, words,
  written,
}

with test_tabs

const broken_link = "That link doesn't lead to a round."
const invitation = "Send this page's address to give a friend the same letters."

// The title, the scores, the start, the letters in order, and the keys or the footpaths.
fn puzzle(tab: BrowserTab) -> List<Text> {
  ["h1", ".scores dd", ".position b, .doorstep .muted", ".bag b", ".keys b"].map(
    part => words(tab, part)
  ) + marker_labels(tab)
}

// Checks the address's form too.
fn deal_in_address(tab: BrowserTab, round: Int) -> Int {
  deal = number_in(tab.address().cut('&').1 else "")
  expect tab.address() == "/?round={round}&deal={deal}" and deal <= 999_999_999
  deal
}

fn stars_by_round(tab: BrowserTab) -> List<Int> {
  List.filled_by(12, row => tab.count(css(".rounds li:nth-child({row + 1}) .earned")))
}

test "case 1: a round's address gives a friend's phone the same puzzle" {
  set_time_limit(120s)
  number = each(6, 7, 9, 10, 11, 12)
  tab = open_round(Round.all[number - 1].title)
  _ = deal_in_address(tab, number)
  phone = open_game(address: tab.address(), window: (375, 560), has_touch: true, browser: "friend")
  expect puzzle(phone) == puzzle(tab) and phone.address() == tab.address()
  expect words(phone, "h1") == Round.all[number - 1].title and words(phone, ".yours") == "0"
}

test "case 2: a link needs no earlier round, and earns its own round's stars" {
  set_time_limit(120s)
  tab = open_game(address: "/?round=6&deal=0")
  expect puzzle(tab)[..4] == ["Garden gates", "0 23", "No. 272", "487 183"]
  expect read_errand(tab).paths.map(path => (path.low, path.high))
    == [(191, 490), (192, 277), (177, 492), (196, 275)]
  expect not tab.is_visible(invitation)

  walk_the_shortest(tab)
  expect tab.has_text(css(".result"), invitation)
  expect tab.count(css(".result .earned")) == 3 and tab.address() == "/?round=6&deal=0"
  tab.click("All rounds")
  expect stars_by_round(tab) == [0, 0, 0, 0, 0, 3, 0, 0, 0, 0, 0, 0] and tab.address() == "/"
}

test "case 3: a reload drops the moves, and keeps the letters" {
  set_time_limit(120s)
  tab = open_game(address: "/?round=11&deal=482913")
  at_first = puzzle(tab)
  expect at_first[2..] == ["No. 319", "354 460 494", "2 keys left"]
  walk_to(tab, 378)
  tab.click("Over the fence")
  expect words(tab, ".keys b") == "1 key left" and tab.count(css(".marker")) == 1
  expect tab.address() == "/?round=11&deal=482913"

  tab.reload()
  expect puzzle(tab) == at_first and words(tab, ".yours") == "0"
}

test "case 4: the address follows new letters and the next round, and the history doesn't grow" {
  set_time_limit(120s)
  tab = open_game(address: "/?from=before")
  tab.visit("/?round=7&deal=5")
  linked = puzzle(tab)
  walk_the_shortest(tab)
  tab.click("New letters")
  dealt = puzzle(tab)
  expect deal_in_address(tab, 7) != 5 and dealt != linked
  tab.reload()
  expect puzzle(tab) == dealt

  walk_the_shortest(tab)
  tab.click("Next round")
  expect words(tab, "h1") == "Dead of night" and tab.address() == "/"
  tab.click("All rounds")
  choose_round(tab, "Garden gates")
  walk_the_shortest(tab)
  tab.click("Next round")
  expect puzzle(open_game(address: "/?round=7&deal={deal_in_address(tab, 7)}")) == puzzle(tab)
  tab.back()
  expect tab.address() == "/?from=before"
}

test "case 5: the last deal opens, whatever else its address has" {
  set_time_limit(120s)
  tab = open_game(
    address: each(
      "/?round=12&deal=999999999",
      "/?from=mail&deal=999999999&round=12",
      "/?round=12&deal=999999999&round=6&deal=x#top",
    )
  )

  expect words(tab, "h1") == "The keys to the city"
  expect puzzle(tab)[2..] == [
    "No. 2,147,483,692",
    "2,147,483,706 3,579,139,430 2,147,483,680 3,579,139,449",
    "3 keys left",
  ]

  expect tab.address() == "/?round=12&deal=999999999"
}

test "case 6: a link that leads nowhere says so, and leaves the stars alone" {
  set_time_limit(120s)
  stars = `{"stars":{"ask_your_way":2}}`
  tab = open_tab("/")
  tab.store(:local, "longest-street", stars)
  tab.visit(
    "/?" + each(
      "round=11",
      "deal=5",
      "round=8&deal=5",
      "round=13&deal=5",
      "round=0&deal=5",
      "round=11&deal=1000000000",
      "round=11&deal=-1",
      "round=11&deal=007",
      "round=11&deal=1,000",
      "round=11&deal=",
      "round",
      "round=06&deal=5",
      "round=11&deal=%FF",
    )
  )

  expect tab.is_visible(broken_link) and words(tab, "h1") == "The Longest Street"
  expect tab.address() == "/" and tab.stored(:local, "longest-street") == stars
  expect tab.count(css(".earned")) == 2
  tab.click("Start round 1")
  tab.click("All rounds")
  expect not tab.is_visible(broken_link)
}

test "case 6: an address with neither part shows the plain first screen" {
  address = each("/", "/?from=mail", "/?rounds=6&ideal=5#round=6&deal=5")
  tab = open_tab(address)
  expect words(tab, "h1") == "The Longest Street" and not tab.is_visible(broken_link)
  expect tab.address() == address
}

test "case 7: a poor walk from a link leaves the best stars saved" {
  set_time_limit(120s)
  tab = open_game()
  tab.store(:local, "longest-street", `{"stars":{"four_corners":3}}`)
  tab.visit("/?round=9&deal=77")
  walk_the_street(tab)
  expect read_number(tab, ".yours") > 2 * read_number(tab, ".fewest")
  expect tab.count(css(".result .earned")) == 1
  tab.reload()
  tab.click("All rounds")
  expect stars_by_round(tab) == [0, 0, 0, 0, 0, 0, 0, 0, 3, 0, 0, 0]
}

test "a find-the-door round has no link, and the page's path is kept" {
  tab = open_game(address: "/index.html?round=6&deal=0")
  expect tab.address() == "/index.html?round=6&deal=0"
  for number in [1, 2, 3, 4, 5, 8] {
    tab.click("All rounds")
    choose_round(tab, Round.all[number - 1].title)
    expect tab.address() == "/index.html"
  }
}

test "a find-the-door round's result doesn't offer its address" {
  tab = open_round("First morning")
  for _ in 0..3 { find(tab, written(tab)) }
  expect tab.is_visible(css(".result")) and not tab.is_visible(invitation)
}

test "a link shows no crosshair until the keyboard reaches the map" {
  tab = open_game(address: "/?round=11&deal=482913")
  expect not tab.is_visible(css(".crosshair"))
  for _ in 0..2 { tab.press("tab") }
  expect tab.is_focused(the_map()) and tab.is_visible(css(".crosshair"))
}

// A fragment that's typed in adds to the history, and the page stays loaded.
test "the desk follows an address that changes without a reload" {
  set_time_limit(120s)
  tab = open_game(address: "/?round=6&deal=0")
  linked = puzzle(tab)
  tap_on(tab, letter_for(183))
  tab.visit("/?round=6&deal=0#typed")
  expect words(tab, ".yours") == "89" and tab.address() == "/?round=6&deal=0"

  tab.click("All rounds")
  tab.back()
  expect puzzle(tab) == linked
  tab.forward()
  expect words(tab, "h1") == "The Longest Street" and tab.address() == "/"
}

const garden_link = "/?round=6&deal=0"

fn look_at_the_shortest(tab: BrowserTab) {
  walk_the_street(tab)
  tab.click("Show the shortest")
  expect tab.count(css(".result .earned")) == 1
}

fn is_practice(tab: BrowserTab) -> Bool { tab.count(css(".practice")) == 1 }

test "a route that's copied after a reload, or from a bookmark, earns no stars" {
  set_time_limit(120s)
  tab = open_game(address: garden_link)
  look_at_the_shortest(tab)
  if each(false, true) {
    tab.click("New letters")
    expect not is_practice(tab)
    tab.visit("/?round=6&deal=1")
    look_at_the_shortest(tab)
    tab.visit(garden_link)
  } else {
    tab.reload()
  }

  expect is_practice(tab)
  walk_the_shortest(tab)
  expect tab.has_text(css(".result"), "That was practice") and tab.count(css(".stars")) == 0
  tab.click("All rounds")
  expect stars_by_round(tab)[5] == 1
}

test "a look counts in every tab, but a walk that was finished before it keeps its stars" {
  set_time_limit(120s)
  (looker, halfway, finished) = (
    open_game(address: garden_link),
    open_game(address: garden_link),
    open_game(address: garden_link),
  )
  walk_the_street(finished)
  tap_on(halfway, footpath(196, 275))
  expect not is_practice(halfway)

  look_at_the_shortest(looker)
  expect is_practice(halfway) and finished.count(css(".result .earned")) == 1
  for tab in [halfway, finished] {
    tab.click("Start over")
    walk_the_shortest(tab)
    expect tab.has_text(css(".result"), "That was practice")
  }

  looker.click("All rounds")
  expect stars_by_round(looker)[5] == 1
}

test "a look costs nothing in another deal, another round or a friend's browser" {
  set_time_limit(120s)
  tab = open_game(address: garden_link)
  look_at_the_shortest(tab)
  expect not is_practice(open_game(address: garden_link, browser: "friend"))
  for address in ["/?round=6&deal=1", "/?round=7&deal=0", garden_link] {
    tab.visit(address)
    expect is_practice(tab) == (address == garden_link)
  }
}

test "a reload without a look still earns stars" {
  set_time_limit(120s)
  tab = open_game(address: garden_link)
  walk_the_street(tab)
  tab.reload()
  walk_the_shortest(tab)
  expect tab.count(css(".result .earned")) == 3
}

test "a look is remembered in a round with keys, and can be had when nothing can be saved" {
  set_time_limit(120s)
  tab = open_game(address: "/?round=11&deal=482913")
  is_full = each(false, true)
  tab.set_storage_full(is_full)
  for house in [354, 460, 494] { walk_to(tab, house) }
  expect tab.has_text(css(".result"), invitation)
  tab.click("Show the shortest")
  expect tab.count(css(".gate.used")) == 2
  if is_full { tab.click("Start over") } else { tab.reload() }
  expect is_practice(tab)
}
