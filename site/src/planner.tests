import ./fences { Footpath }
import ./errands
import ./hilbert { Plot }
import ./rounds { Round }

// A plain model that can manage a billion doors. It finds the distance between each two houses that
// matter, by Floyd and Warshall's method, and then tries the letters in every order. It knows
// nothing of moves or legs, so it may also enter a footpath by the farther end.
fn fewest_steps(errand: Errand) -> Int {
  var stops: List<Address> = errand.letters + [errand.start]
  for path in errand.paths { stops.extend([path.low, path.high]) }

  var between = stops.map(a => stops.map(b => direct_steps(a, b, errand.paths)))
  for via in 0..stops.size {
    for a in 0..stops.size {
      for b in 0..stops.size {
        between[a][b] = min(between[a][b], between[a][via] + between[via][b])
      }
    }
  }

  best_order(errand.letters.size, List.filled_by(errand.letters.size, at => at), between)
}

fn direct_steps(a: Address, b: Address, paths: [Footpath]) -> Int {
  if paths.any(path => path.low == min(a, b) and path.high == max(a, b)) {
    1
  } else {
    (a - b).abs()
  }
}

fn best_order(from: Int, left: [Int], between: [List<Int>]) -> Int {
  totals = left.map(
    next => between[from][next] + best_order(next, left.filter(other => other != next), between)
  )
  totals.min() else 0
}

test "in every route round, the fewest possible is the fewest" (seed: u32) {
  for round in Round.all {
    :route(square, letters, paths) = round.plan() else continue
    errand = errands.deal(square, letters, paths, seed)
    expect shortest(errand).steps() == fewest_steps(errand)
    expect steps_by_street_alone(errand) == fewest_steps(Errand { ..errand, paths: [] })
  }
}

// One of the 16 houses around the middle of the city, where four stretches of the street meet.
type Spot = Int where 0 <= it < 16
type Spots = List<Spot> where it.size <= 5

fn house_on(spot: Spot) -> Address {
  city.house_at(Plot { x: 32_766 + spot % 4, y: 32_766 + spot / 4 }) else panic("it's in the city")
}

// A deal keeps its markers apart. Here a house may have the start, two letters and two footpaths.
test "the fewest possible is the fewest in a crowded errand too" (
  start: Spot,
  letters: Spots,
  gates: Spots,
) {
  var errand = Errand { start: house_on(start), letters: letters.map(house_on), paths: [] }
  for gate in gates.map(house_on) {
    errand.paths.append(
      city.Side.all.filter_map(side => fences.footpath(gate, try city.neighbor(gate, side)))
    )
  }

  expect shortest(errand).steps() == fewest_steps(errand)
}

test "it can pay to walk away from the nearest letter, and to cross a footpath twice" {
  path = fences.footpath(5, 58) else panic("they touch")
  errand = Errand { start: 6, letters: [8, 20, 59], paths: [path] }
  expect shortest(errand).legs.map(leg => leg.to)[..3] == [58, 59, 5]
  expect shortest(errand).steps() == 20 and fewest_steps(errand) == 20
}

// A second plain model, which shares nothing with the first. It searches one door at a time, and
// knows nothing of moves or legs.
fn fewest_steps_door_by_door(errand: Errand) -> Int {
  var frontier = Set.of([(errand.start, errand.letters)])
  var seen = Set<(Address, List<Address>)>()
  var steps = 0
  loop {
    var next = Set<(Address, List<Address>)>()
    for (house, left) in frontier {
      if left.is_empty() { return steps }
      seen.add((house, left))
      for other in one_step_from(house, errand) {
        state = (other, left.filter(letter => letter != other))
        if not seen.has(state) { next.add(state) }
      }
    }

    frontier = next
    steps += 1
  }
}

fn one_step_from(house: Address, errand: Errand) -> List<Address> {
  var houses = [house - 1, house + 1].filter_map(number => Address.of(number))
  for path in errand.paths {
    if path.low == house { houses.push(path.high) }
    if path.high == house { houses.push(path.low) }
  }

  houses
}

test "no walk that goes door by door is shorter than the planner's" {
  errand = errands.scattered(4, each(0, 7), each(0..40))
  expect shortest(errand).steps() == fewest_steps_door_by_door(errand)
}
