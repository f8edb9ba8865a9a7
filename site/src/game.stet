// The round that's being played.
import ./city { Address }
import ./districts { whole_city }
import ./progress
import ./rounds { Round }
import ./search { Search }
import ./stroll
import ./viewport

pub type Play = off_duty | searching(Search)

pub var round = Round.first_morning
pub var play = Play.off_duty
pub var screens_shown = 0

pub live is_night = @round.is_night and @play is not :off_duty

pub fn start(chosen: Round) {
  seed = Random.below(1_000_000_000)
  @round = chosen
  @play = match chosen.plan() {
    :search(beat, bag) => :searching(search.deal(beat, bag, seed))
  }

  @screens_shown += 1
  stroll.end()
  viewport.confine_to(chosen.square())
}

pub fn leave() {
  @play = :off_duty
  @screens_shown += 1
  viewport.confine_to(whole_city.square())
}

pub fn knock(house: Address) {
  if edit @play is :searching(current) {
    current.knock(house)
    if current.letter() is none { progress.record(@round, current.stars()) }
  }
}
