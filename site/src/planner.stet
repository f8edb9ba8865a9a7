// Finds the shortest walk for an errand, by Dijkstra's method. Two walks are at the same point if
// they end at one house with the same letters left.
import ./city { Address }
import ./key_planner
import ./walk { Errand, Move, Walk }

// A move that could follow one of the walks that have been settled.
data Option { steps: Int, after: Int, move: Move }

fn is_shorter(a: Option, b: Option) -> Bool { a.steps < b.steps }

pub fn shortest(errand: Errand) -> Walk {
  // That no other walk is shorter is only tested.
  claim result.errand == errand and result.is_done()

  if errand.keys is some(keys) { return key_planner.shortest(errand, keys) }
  var settled = List<Walk>(), seen = Set<(Address, List<Address>)>(), options = Heap<Option>()
  var current = Walk(errand)
  while not current.is_done() {
    point = (current.position(), current.undelivered())
    if not seen.has(point) {
      seen.add(point)
      so_far = current.steps()
      for move in errand.moves() {
        if not current.allows(move) { continue }
        steps = so_far + current.leg_for(move).steps()
        options.push(Option { steps, after: settled.size, move }, is_shorter)
      }

      settled.push(current)
    }

    option = options.pop(is_shorter) else panic("the street reaches every house")
    current = settled[option.after]
    current.go(option.move)
  }

  current
}

pub fn steps_by_street_alone(errand: Errand) -> Int {
  shortest(Errand { ..errand, paths: [], keys: none }).steps()
}
