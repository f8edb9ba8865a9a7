// The round that's being played.
import router

import ./attempt { Attempt }
import ./city { Address }
import ./districts { whole_city }
import ./errands
import ./forecast
import ./links { Deal }
import ./progress
import ./rounds { Round }
import ./search { Search }
import ./sorting_office { SortingOffice }
import ./stroll
import ./viewport
import ./walk { Errand, Move, Walk }

pub type Play = off_duty | searching(Search) | walking(Attempt)

pub var round = Round.first_morning
pub var play = Play.off_duty
pub var screens_shown = 0
var seed: Deal = 0

// Whether the first screen is showing in place of a link that leads nowhere.
pub var is_link_broken = false

// The shortest walk, while it's shown in place of the player's.
pub var answer: Walk? = none

// How much of the latest leg the carrier has been seen to walk, from 0 to 1.
pub var stride = 1.0

pub live is_night = @round.is_night and @play is not :off_duty
pub live has_keys = @round.plan() is :with_keys(_, _)

// The link to the letters on the desk, if they have one.
pub live link = if @play is :off_duty { none } else { links.to(@round, @seed) }

// A link can bring the same letters back, or to another tab, and a copied route earns no stars.
task follow_looks {
  run while @link is some(shown) and progress.has_looked(shown)
  restart on @screens_shown

  if edit @play is :walking(current) { current.recall_look() }
}

// The address can also change without a reload, as when Back returns from a fragment.
task follow_address {
  restart on router.url

  match links.read(router.query("round"), router.query("deal")) {
    :first_screen => if @link is not none { leave() }
    :puzzle(wanted) => if @link == some(wanted) {
      write_address()
    } else {
      open(wanted.round, wanted.deal)
    }
    :nowhere => {
      leave()
      @is_link_broken = true
    }
  }
}

// The path stays as it is, since a host of plain files may know the page as /index.html.
fn write_address() {
  if @link is some(shown) {
    router.replace("?round={shown.round.number()}&deal={shown.deal}")
  } else {
    // An empty query would do, but for the "?" that it leaves in the address bar.
    path = router.url.cut('#').0.cut('?').0
    router.replace(Href.on_this_site(path) else "?")
  }
}

pub fn start(chosen: Round) {
  open(chosen, Random.below(links.deal_count))

  // This isn't in `open`, since a link leaves the focus alone.
  Window.focus("map")
}

fn open(chosen: Round, deal: Deal) {
  @round = chosen
  @seed = deal
  @play = match chosen.plan() {
    :search(beat, bag) => :searching(search.deal(beat, bag, deal))
    :route(square, letters, paths) => :walking(Attempt(errands.deal(square, letters, paths, deal)))
    :with_keys(ring, letters) => {
      bag = SortingOffice.deal(ring, letters, deal)
      :walking(Attempt(Errand { start: bag.start, letters: bag.letters, paths: [], keys: ring }))
    }
  }

  @screens_shown += 1
  @is_link_broken = false
  write_address()
  clear_route_marks()
  stroll.end()
  viewport.confine_to(chosen.square())
}

pub fn leave() {
  @play = :off_duty
  @screens_shown += 1
  write_address()
  viewport.confine_to(whole_city.square())
  Window.focus("desk")
}

pub fn knock(house: Address) {
  if edit @play is :searching(current) {
    current.knock(house)
    if current.letter() is none { progress.record(@round, current.stars()) }
  }
}

// On an upright screen, the letters and the resident's answer all fit at the top of the desk.
pub fn show_hint() {
  if Window.matches_media("(orientation: portrait)") { Window.scroll("desk", 0, 0) }
}

pub fn go(move: Move) {
  forecast.clear()
  if edit @play is :walking(current) and current.route.allows(move) {
    leg = current.route.leg_for(move)
    current.go(move)
    if current.stars() is some(earned) { progress.record(@round, earned) }
    animate_stride(leg.steps())
    if @has_keys {
      viewport.reveal_door(leg.to)
      show_hint()
    }
  }
}

action animate_stride(steps: Int) {
  restart if running

  // This may have cut short an earlier stride.
  @stride = 1.0
  if viewport.prefers_stillness() { return }
  milliseconds = min(100.0 + 45.0 * F64(steps), 1200.0)
  @stride = 0.0
  began = await Window.next_frame()
  while @stride < 1.0 {
    now = await Window.next_frame()
    @stride = min((now - began) / milliseconds, 1.0)
  }
}

pub fn undo() {
  clear_route_marks()
  if edit @play is :walking(current) { current.undo() }
  if @has_keys { show_hint() }
}

pub fn start_over() {
  clear_route_marks()
  if edit @play is :walking(current) { current.start_over() }
  if @has_keys { show_hint() }
}

pub fn toggle_answer() {
  if @answer is not none {
    @answer = none
  } else if edit @play is :walking(current) {
    @answer = current.look()
    if @link is some(shown) { progress.record_look(shown) }

    // A walk with keys ends down among the doors, where little of the shortest would show.
    if @has_keys { viewport.fly_to(@round.square()) }
  }
}

fn clear_route_marks() {
  animate_stride.stop()
  @stride = 1.0
  forecast.clear()
  @answer = none
}
