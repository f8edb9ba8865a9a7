import ./errands
import ./planner

test "every round can be dealt and finished" {
  seed = each(0..25)
  match Round.all[each(0..Round.all.size)].plan() {
    :search(beat, bag) => {
      var dealt = search.deal(beat, bag, seed)
      while dealt.letter() is some(letter) {
        expect beat.has(letter.recipient())
        dealt.knock(letter.recipient())
      }
    }
    :route(square, letters, paths) => {
      errand = errands.deal(square, letters, paths, seed)
      expect planner.shortest(errand).steps() < planner.steps_by_street_alone(errand)
    }
  }
}
