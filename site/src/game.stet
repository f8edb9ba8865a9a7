// The round that's being played.
import ./attempt { Attempt }
import ./city { Address }
import ./districts { whole_city }
import ./errands
import ./forecast
import ./links { Deal }
import ./progress
import ./rounds { Round }
import ./search { Search }
import ./sorting_office { SortingOffice }
import ./stride
import ./stroll
import ./viewport
import ./walk { Leg, Move, Walk }

pub type Play = off_duty | searching(Search) | on_route(Attempt) | with_keys(Attempt)

pub var round = Round.first_morning
pub var play = Play.off_duty
var seed: Deal = 0

// This goes up each time that a round is opened or left.
pub var screens_shown = 0

// The shortest walk, while it's shown in place of the player's.
pub var shortest: Walk? = none

pub live is_night = @round.is_night and @play is not :off_duty

// The link to the letters on the desk, if they have one.
pub live link = if @play is :off_duty { none } else { links.to(@round, @seed) }

// A link can bring the same letters back, or to another tab, and a copied route earns no stars.
task follow_looks {
  run while @link is some(shown) and progress.has_looked(shown)
  restart on @screens_shown

  if edit @play is :on_route(current) | :with_keys(current) { current.recall_look() }
}

pub fn start(chosen: Round) {
  open(chosen, Random.below(links.deal_count))

  // This isn't in `open`, since a link leaves the focus alone.
  Window.focus("map")
}

pub fn open(chosen: Round, deal: Deal) {
  @round = chosen
  @seed = deal
  @play = match chosen.plan() {
    :search(beat, bag) => :searching(search.deal(beat, bag, deal))
    :route(square, letters, paths) => :on_route(Attempt(errands.deal(square, letters, paths, deal)))
    :with_keys(keys, letters) =>
      :with_keys(Attempt(SortingOffice.deal(keys, letters, deal).errand(keys)))
  }

  @screens_shown += 1
  clear_route_marks()
  stroll.end()
  viewport.confine_to(chosen.square())
}

pub fn leave() {
  @play = :off_duty
  @screens_shown += 1
  viewport.confine_to(whole_city.square())
  Window.focus("desk")
}

pub fn knock(house: Address) {
  if edit @play is :searching(current) {
    current.knock(house)
    if current.letter() is none { progress.record(@round, current.stars()) }
  }
}

// Returns the leg that the move added, or none if it was ignored.
pub fn go(move: Move) -> Leg? {
  forecast.clear()
  if edit @play is :on_route(current) | :with_keys(current) and current.route.allows(move) {
    leg = current.route.leg_for(move)
    current.go(move)
    if current.stars() is some(earned) { progress.record(@round, earned) }
    stride.begin(leg.steps())
    return leg
  }

  none
}

pub fn undo() {
  clear_route_marks()
  if edit @play is :on_route(current) | :with_keys(current) { current.undo() }
}

pub fn start_over() {
  clear_route_marks()
  if edit @play is :on_route(current) | :with_keys(current) { current.start_over() }
}

pub fn show_shortest() {
  if edit @play is :on_route(current) | :with_keys(current) {
    @shortest = current.look()
    if @link is some(shown) { progress.record_look(shown) }
  }
}

pub fn hide_shortest() { @shortest = none }

fn clear_route_marks() {
  stride.finish()
  forecast.clear()
  @shortest = none
}
