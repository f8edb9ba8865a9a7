import test_tabs { BrowserTab, css, open_tab }

import ./helpers {
  choose_round, find, invitation, letter_for, marker_labels, number_in, open_game, open_round,
  read_errand, stars_by_round, tap_on, walk_the_shortest, walk_to, words, written,
}
import ./rounds { Round }

with test_tabs

const broken_link = "That link doesn't lead to a round."

// The title, the scores, the start, the letters in order, and the keys or the footpaths.
fn puzzle(tab: BrowserTab) -> List<Text> {
  ["h1", ".scores dd", ".position b, .doorstep .muted", ".bag b", ".keys b"].map(
    part => words(tab, part)
  ) + marker_labels(tab)
}

// Checks the address's form too.
fn deal_in_address(tab: BrowserTab, round: Int) -> Int {
  deal = number_in(tab.address().cut('&').1 else "")
  expect tab.address() == "/?round={round}&deal={deal}" and deal <= 999_999_999
  deal
}

test "a round's address gives a friend's phone the same puzzle" {
  set_time_limit(120s)
  number = each(6, 7, 9, 10, 11, 12)
  tab = open_round(Round.all[number - 1].title)
  _ = deal_in_address(tab, number)
  phone = open_game(address: tab.address(), window: (375, 560), has_touch: true, browser: "friend")
  expect puzzle(phone) == puzzle(tab) and phone.address() == tab.address()
  expect words(phone, "h1") == Round.all[number - 1].title and words(phone, ".yours") == "0"
}

test "a link needs no earlier round, and earns its own round's stars" {
  set_time_limit(120s)
  tab = open_game(address: "/?round=6&deal=0")
  expect puzzle(tab)[..4] == ["Garden gates", "0 23", "No. 272", "487 183"]
  expect read_errand(tab).paths.map(path => (path.low, path.high))
    == [(191, 490), (192, 277), (177, 492), (196, 275)]
  expect not tab.is_visible(invitation)

  walk_the_shortest(tab)
  expect tab.has_text(css(".result"), invitation)
  expect tab.count(css(".result .earned")) == 3 and tab.address() == "/?round=6&deal=0"
  tab.click("All rounds")
  expect stars_by_round(tab) == [0, 0, 0, 0, 0, 3, 0, 0, 0, 0, 0, 0] and tab.address() == "/"
}

test "a reload drops the moves, and keeps the letters" {
  set_time_limit(120s)
  tab = open_game(address: "/?round=11&deal=482913")
  at_first = puzzle(tab)
  expect at_first[2..] == ["No. 319", "354 460 494", "2 keys left"]
  walk_to(tab, 378)
  tab.click("Over the fence")
  expect words(tab, ".keys b") == "1 key left" and tab.count(css(".marker")) == 1
  expect tab.address() == "/?round=11&deal=482913"

  tab.reload()
  expect puzzle(tab) == at_first and words(tab, ".yours") == "0"
}

test "the address follows new letters and the next round, and the history doesn't grow" {
  set_time_limit(120s)
  tab = open_game(address: "/?from=before")
  tab.visit("/?round=7&deal=5")
  linked = puzzle(tab)
  walk_the_shortest(tab)
  tab.click("New letters")
  dealt = puzzle(tab)
  expect deal_in_address(tab, 7) != 5 and dealt != linked
  tab.reload()
  expect puzzle(tab) == dealt

  walk_the_shortest(tab)
  tab.click("Next round")
  expect words(tab, "h1") == "Dead of night" and tab.address() == "/"
  tab.click("All rounds")
  choose_round(tab, "Garden gates")
  walk_the_shortest(tab)
  tab.click("Next round")
  expect puzzle(open_game(address: "/?round=7&deal={deal_in_address(tab, 7)}")) == puzzle(tab)
  tab.back()
  expect tab.address() == "/?from=before"
}

test "the last deal opens, whatever else its address has" {
  set_time_limit(120s)
  tab = open_game(
    address: each(
      "/?round=12&deal=999999999",
      "/?from=mail&deal=999999999&round=12",
      "/?round=12&deal=999999999&round=6&deal=x#top",
    )
  )

  expect words(tab, "h1") == "The keys to the city"
  expect puzzle(tab)[2..] == [
    "No. 2,147,483,692",
    "2,147,483,706 3,579,139,430 2,147,483,680 3,579,139,449",
    "3 keys left",
  ]

  expect tab.address() == "/?round=12&deal=999999999"
}

test "a link that leads nowhere says so, and leaves the stars alone" {
  set_time_limit(120s)
  stars = `{"stars":{"ask_your_way":2}}`
  tab = open_tab("/")
  tab.store(:local, "longest-street", stars)
  tab.visit(
    "/?" + each(
      "round=11",
      "deal=5",
      "round=8&deal=5",
      "round=13&deal=5",
      "round=0&deal=5",
      "round=11&deal=1000000000",
      "round=11&deal=-1",
      "round=11&deal=007",
      "round=11&deal=1,000",
      "round=11&deal=",
      "round",
      "round=06&deal=5",
      "round=11&deal=%FF",
    )
  )

  expect tab.is_visible(broken_link) and words(tab, "h1") == "The Longest Street"
  expect tab.address() == "/" and tab.stored(:local, "longest-street") == stars
  expect tab.count(css(".earned")) == 2
  tab.click("Start round 1")
  tab.click("All rounds")
  expect not tab.is_visible(broken_link)
}

test "an address with neither part shows the plain first screen" {
  address = each("/", "/?from=mail", "/?rounds=6&ideal=5#round=6&deal=5")
  tab = open_tab(address)
  expect words(tab, "h1") == "The Longest Street" and not tab.is_visible(broken_link)
  expect tab.address() == address
}

test "a find-the-door round has no link, and the page's path is kept" {
  tab = open_game(address: "/index.html?round=6&deal=0")
  expect tab.address() == "/index.html?round=6&deal=0"
  for number in [1, 2, 3, 4, 5, 8] {
    tab.click("All rounds")
    choose_round(tab, Round.all[number - 1].title)
    expect tab.address() == "/index.html"
  }
}

test "a find-the-door round's result doesn't offer its address" {
  tab = open_round("First morning")
  for _ in 0..3 { find(tab, written(tab)) }
  expect tab.is_visible(css(".result")) and not tab.is_visible(invitation)
}

// A fragment that's typed in adds to the history, and the page stays loaded.
test "the desk follows an address that changes without a reload" {
  set_time_limit(120s)
  tab = open_game(address: "/?round=6&deal=0")
  linked = puzzle(tab)
  tap_on(tab, letter_for(183))
  tab.visit("/?round=6&deal=0#typed")
  expect words(tab, ".yours") == "89" and tab.address() == "/?round=6&deal=0"

  tab.click("All rounds")
  tab.back()
  expect puzzle(tab) == linked
  tab.forward()
  expect words(tab, "h1") == "The Longest Street" and tab.address() == "/"
}
