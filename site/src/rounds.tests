import ./city
import ./errands
import ./markers
import ./planner

test "every round can be dealt and finished" {
  seed = each(0..25)
  match Round.all[each(0..Round.all.size)].plan() {
    :search(beat, bag) => {
      var dealt = search.deal(beat, bag, seed)
      while dealt.letter() is some(letter) {
        expect beat.has(letter.recipient())
        dealt.knock(letter.recipient())
      }
    }
    :route(square, letters, paths) => {
      errand = errands.deal(square, letters, paths, seed)
      expect planner.shortest(errand).steps() < planner.steps_by_street_alone(errand)
    }
    :with_keys(keys, letters) => {
      errand = errands.deal_with_keys(keys, letters, seed).errand(keys)
      expect planner.shortest(errand).keys_left() == 0
    }
  }
}

test "a route round's markers can all be tapped, and its best walk needs footpaths" (seed: u32) {
  for round in Round.all {
    :route(square, letters, paths) = round.plan() else continue
    errand = errands.deal(square, letters, paths, seed)
    expect (errand.letters.size, errand.paths.size) == (letters, paths)
    houses = errand.letters + errand.paths.flat_map(path => [path.low, path.high]) + [errand.start]
    expect houses.all(house => round.square().has(city.plot_of(house)))

    places = markers.for_errand(errand).map(marker => marker.place())
    for at, place in places {
      expect places[..at].all(other => 8.0 * other.distance_to(place) >= F64(square.width))
    }

    expect planner.shortest(errand).legs.count(leg => leg.has_footpath()) >= 2
  }
}

// Each round leads to the next, and the last to none.
expect Round.all.map(round => round.next()?.number() else 0)
  == [2, 3, 4, 5, 6, 7, 8, 9, 10, 11, 12, 0]
