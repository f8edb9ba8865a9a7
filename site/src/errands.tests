// A plain search, one door at a time, that knows nothing of moves or legs.
fn fewest_steps(errand: Errand) -> Int {
  var frontier = Set.of([(errand.start, errand.letters)])
  var seen = Set<(Address, List<Address>)>()
  var steps = 0
  loop {
    var next = Set<(Address, List<Address>)>()
    for (house, left) in frontier {
      if left.is_empty() { return steps }
      seen.add((house, left))
      for other in one_step_from(house, errand) {
        state = (other, left.filter(letter => letter != other))
        if not seen.has(state) { next.add(state) }
      }
    }

    frontier = next
    steps += 1
  }
}

fn one_step_from(house: Address, errand: Errand) -> List<Address> {
  var houses = [house - 1, house + 1].filter_map(number => Address.of(number))
  for path in errand.paths {
    if path.low == house { houses.push(path.high) }
    if path.high == house { houses.push(path.low) }
  }

  houses
}

test "no walk is shorter than the planner's" {
  var rng = random.new(each(0..40))
  errand =
    scatter(Square { x: 0, y: 0, width: 16 }, 4, each(0, 7), edit rng) else panic("there's room")
  expect planner.shortest(errand).steps() == fewest_steps(errand)
}

test "an errand has what was asked for, all inside its square" {
  square = each(
    Square { x: 8, y: 0, width: 8 },
    Square { x: 32_760, y: 32_760, width: 16 },
    Square { x: 0, y: 0, width: 65_536 },
  )
  errand = deal(square, 3, 4, each(0..20))
  expect Set.of(errand.letters + [errand.start]).size == 4 and errand.paths.size == 4
  gates = errand.paths.flat_map(path => [path.low, path.high])
  expect (errand.letters + gates + [errand.start]).all(house => square.has(city.plot_of(house)))
}
