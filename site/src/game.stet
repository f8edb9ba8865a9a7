// The round that's being played.
import ./city { Address }
import ./districts { whole_city }
import ./rounds { Round }
import ./search { Search }
import ./viewport

pub type Play = off_duty | searching(Search)

pub var round = Round.first_morning
pub var play = Play.off_duty

pub live is_night = @round.is_night and @play is not :off_duty

pub fn start(chosen: Round) {
  seed = Random.below(1_000_000_000)
  @round = chosen
  @play = match chosen.plan() {
    :search(beat, bag) => :searching(search.deal(beat, bag, seed))
  }

  viewport.confine_to(chosen.square())
}

pub fn leave() {
  @play = :off_duty
  viewport.confine_to(whole_city.square())
}

pub fn knock(house: Address) {
  if edit @play is :searching(current) { current.knock(house) }
}
