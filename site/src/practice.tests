// A walk that's copied from the shortest earns no stars. This spans attempt, game and progress.
import test_tabs { BrowserTab, css, wait }

import ./helpers {
  choose_round, footpath, invitation, is_readable, marker_for, open_game, open_round, read_errand,
  read_number, stars_by_round, tap_on, walk_the_shortest, walk_the_street, walk_to, words,
}
import ./walk

with test_tabs

const garden_link = "/?round=6&deal=0"

fn look_at_the_shortest(tab: BrowserTab) {
  walk_the_street(tab)
  tab.click("Show the shortest")
  expect tab.count(css(".result .earned")) == 1
}

fn is_practice(tab: BrowserTab) -> Bool { tab.count(css(".practice")) == 1 }

test "a route that's copied from the shortest earns no stars, however often it's walked" {
  set_time_limit(120s)
  tab = open_round("Garden gates")
  walk_the_street(tab)
  for button in ["Show the shortest", "Show mine"] {
    tab.click(button)
    expect tab.count(css(".result .earned")) == 1
  }

  for _ in 0..2 {
    tab.click("Start over")
    walk_the_shortest(tab)
    expect words(tab, ".result p").starts_with("Nobody could do it in fewer.")
    expect tab.count(css(".result .stars")) == 0
  }

  tab.click("All rounds")
  expect tab.count(css(".earned")) == 1
}

// What a player can do between one finished walk and the next.
type Look = none_taken | left_showing | put_away

type Restart = same_errand | false_start | new_letters | from_the_list

data Turn { look: Look, restart: Restart, is_shortest: Bool }

// Walks Garden gates by the street and then takes these turns, checking the stars that each walk
// shows and saves. Returns how many are saved at the end.
fn stars_after(turns: [Turn]) -> Int {
  (tab, onlooker) = (open_round("Garden gates"), open_game())
  walk_the_street(tab)
  var has_looked = false, shown = 1, saved = 1
  for turn in turns {
    if turn.look != :none_taken {
      tab.click("Show the shortest")
      has_looked = true
    }

    if turn.look == :put_away { tab.click("Show mine") }
    expect tab.count(css(".result .earned")) == shown

    restart(tab, turn.restart)
    if turn.restart is :new_letters | :from_the_list { has_looked = false }
    expect tab.has_text(css(".desk"), "This walk is practice") == has_looked

    if turn.is_shortest { walk_the_shortest(tab) } else { walk_the_street(tab) }
    earned = walk.stars(read_number(tab, ".yours"), read_number(tab, ".fewest"))
    shown = if has_looked { 0 } else { earned }
    saved = max(saved, shown)
    expect tab.count(css(".result .earned")) == shown and onlooker.count(css(".earned")) == saved
    expect tab.is_visible(css(".result .stars")) == not has_looked
    expect tab.has_text(css(".result"), "“New letters” gives a round that counts") == has_looked
  }

  saved
}

fn restart(tab: BrowserTab, how: Restart) {
  match how {
    :same_errand => tab.click("Start over")
    :false_start => {
      tab.click("Start over")
      errand = read_errand(tab)
      nearer = [0, 1].sorted_by(at => (errand.letters[at] - errand.start).abs())[0]
      for button in ["Undo", "Start over"] {
        tap_on(tab, marker_for(errand, :to_letter(nearer)))
        tab.click(button)
      }
    }
    :new_letters => tab.click("New letters")
    :from_the_list => {
      tab.click("All rounds")
      choose_round(tab, "Garden gates")
    }
  }
}

test "a walk counts just when it was begun without seeing its errand's shortest" {
  set_time_limit(120s)
  first = Turn {
    look: Look.all[each(0..Look.all.size)],
    restart: Restart.all[each(0..Restart.all.size)],
    is_shortest: false,
  }

  is_copied = first.look != :none_taken and first.restart is :same_errand | :false_start
  second = Turn { look: :none_taken, restart: :same_errand, is_shortest: true }
  expect stars_after([first, second]) == if is_copied { 1 } else { 3 }
}

test "after practice, new letters earn stars again" {
  set_time_limit(120s)
  practice = Turn { look: :left_showing, restart: :false_start, is_shortest: true }
  afresh = Turn {
    look: :none_taken,
    restart: each(Restart.new_letters, Restart.from_the_list),
    is_shortest: true,
  }

  expect stars_after([practice, afresh]) == 3
}

test "starting over without looking still earns stars" {
  set_time_limit(120s)
  expect stars_after([Turn { look: :none_taken, restart: :same_errand, is_shortest: true }]) == 3
}

test "even on a phone, the price of a look is beside its button, and a practice walk says so" {
  set_time_limit(120s)
  tab = open_round("Garden gates")
  tab.resize(375, 560)
  wait(100ms)
  walk_the_street(tab)
  tab.scroll_by(css(".desk"), 0.0, 1000.0)
  expect words(tab, ".price")
    == "Once you've seen the shortest, later walks with these letters earn no stars."
  expect is_readable(tab, css(".price")) and is_readable(tab, "Show the shortest")

  tab.click("Show the shortest")
  tab.click("Start over")
  expect is_readable(tab, css(".practice"))
}

test "a route that's copied after a reload, or from a bookmark, earns no stars" {
  set_time_limit(120s)
  tab = open_game(address: garden_link)
  look_at_the_shortest(tab)
  if each(false, true) {
    tab.click("New letters")
    expect not is_practice(tab)
    tab.visit("/?round=6&deal=1")
    look_at_the_shortest(tab)
    tab.visit(garden_link)
  } else {
    tab.reload()
  }

  expect is_practice(tab)
  walk_the_shortest(tab)
  expect tab.has_text(css(".result"), "That was practice") and tab.count(css(".stars")) == 0
  tab.click("All rounds")
  expect stars_by_round(tab)[5] == 1
}

test "a look counts in every tab, but a walk that was finished before it keeps its stars" {
  set_time_limit(120s)
  (looker, halfway, finished) = (
    open_game(address: garden_link),
    open_game(address: garden_link),
    open_game(address: garden_link),
  )
  walk_the_street(finished)
  tap_on(halfway, footpath(196, 275))
  expect not is_practice(halfway)

  look_at_the_shortest(looker)
  expect is_practice(halfway) and finished.count(css(".result .earned")) == 1
  for tab in [halfway, finished] {
    tab.click("Start over")
    walk_the_shortest(tab)
    expect tab.has_text(css(".result"), "That was practice")
  }

  looker.click("All rounds")
  expect stars_by_round(looker)[5] == 1
}

test "a look costs nothing in another deal, another round or a friend's browser" {
  set_time_limit(120s)
  tab = open_game(address: garden_link)
  look_at_the_shortest(tab)
  expect not is_practice(open_game(address: garden_link, browser: "friend"))
  for address in ["/?round=6&deal=1", "/?round=7&deal=0", garden_link] {
    tab.visit(address)
    expect is_practice(tab) == (address == garden_link)
  }
}

test "a reload without a look still earns stars" {
  set_time_limit(120s)
  tab = open_game(address: garden_link)
  walk_the_street(tab)
  tab.reload()
  walk_the_shortest(tab)
  expect tab.count(css(".result .earned")) == 3
}

test "a look is remembered in a round with keys, and can be had when nothing can be saved" {
  set_time_limit(120s)
  tab = open_game(address: "/?round=11&deal=482913")
  is_full = each(false, true)
  tab.set_storage_full(is_full)
  for house in [354, 460, 494] { walk_to(tab, house) }
  expect tab.has_text(css(".result"), invitation)
  tab.click("Show the shortest")
  expect tab.count(css(".gate.used")) == 2
  if is_full { tab.click("Start over") } else { tab.reload() }
  expect is_practice(tab)
}
