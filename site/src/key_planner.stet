// Finds the shortest walk for an errand with keys.
//
// Three keys can open some 20,000 sets of footpaths, which is too many to search one by one. But
// it's quick to work out what a set would take if it were open from the start, and having to open
// it can only add to that. So the sets are searched in that order, until none could do better.
import ./city { Address, doors_apart }
import ./fences { Footpath }
import ./keys { Keys }
import ./walk { Errand, Leg, Walk }

pub fn shortest(errand: Errand, keys: Keys) -> Walk {
  require errand.keys == some(keys)
    and errand.paths.is_empty()
    and not errand.letters.has(errand.start)

  // That no other walk is shorter is only tested.
  claim result.errand == errand and result.is_done()

  var best = search(errand, [], Int.max_value()) else panic("the street reaches every house")
  all = openable(keys)
  for choice in choices(errand, all, keys.count).sorted_by(choice => choice.at_least) {
    if choice.at_least >= best.steps { break }
    if search(errand, choice.fences.map(at => all[at]), best.steps) is some(plan) { best = plan }
  }

  follow(errand, best.hops)
}

// A hint may lead over a fence from just one side, so its footpath opens only at these `gates`.
data Fence { path: Footpath, gates: List<Address> }

fn openable(keys: Keys) -> List<Fence> {
  var gates = Map<Footpath, List<Address>>()
  for house in keys.houses() {
    if keys.crossing_from(house) is :by(path) { gates.get_or_insert(path, []).push(house) }
  }

  gates.map((path, houses) => Fence { path, gates: houses })
}

// The positions of some fences. No walk that crosses only those takes under `at_least` steps.
data Choice { fences: List<Int>, at_least: Int }

// The steps from each stop to each other. The stops are the letters, then the start, and then both
// ends of each footpath that may yet be chosen.
type Distances = List<List<Int>>

// Each order that the letters could be visited in, from the stop `start`.
data Tours { start: Int, orders: List<List<Int>> }

fn choices(errand: Errand, among: [Fence], count: Int) -> List<Choice> {
  var stops: List<Address> = errand.letters + [errand.start], found = List<Choice>()
  for fence in among { stops.extend([fence.path.low, fence.path.high]) }
  by_street = stops.map(a => stops.map(b => doors_apart(a, b)))
  tours = Tours { start: errand.letters.size, orders: every_order(errand.letters.size) }
  add_choices(edit found, [], count, tours, by_street)
  found
}

// Adds `chosen`, and each way of spending up to `spare` more keys on fences that come before those.
fn add_choices(
  edit found: List<Choice>,
  chosen: [Int],
  spare: Int,
  tours: Tours,
  between: Distances,
) {
  found.push(Choice { fences: chosen, at_least: tours.least_steps(between) })
  if spare == 0 { return }
  first_end = tours.start + 1
  for low in first_end..between.size by 2 {
    shorter = shortened(between, low, if spare > 1 { low } else { first_end })
    add_choices(edit found, chosen + [(low - first_end) / 2], spare - 1, tours, shorter)
  }
}

// The distances among the first `kept` stops, once a footpath joins the stop `low` to the next.
fn shortened(between: Distances, low: Int, kept: Int) -> Distances {
  (near, far) = (between[low], between[low + 1])
  List.filled_by(
    kept,
    a => List.filled_by(kept, b => min(between[a][b], 1 + min(near[a] + far[b], far[a] + near[b]))),
  )
}

fn every_order(letters: Int) -> List<List<Int>> {
  if letters == 0 { return [[]] }
  every_order(letters - 1)
    .flat_map(order => List.filled_by(letters, at => order[..at] + [letters - 1] + order[at..]))
}

fn Tours.least_steps(self, between: Distances) -> Int {
  @orders.map(order => tour(@start, order, between)).min() else panic("there's an order")
}

// The steps from the start to each letter in turn.
fn tour(start: Int, order: [Int], between: Distances) -> Int {
  var here = start, steps = 0
  for next in order {
    steps += between[here][next]
    here = next
  }

  steps
}

// A hop follows the street to `gate`, and crosses to `to` if that's another house. What it `needs`
// and `gives` are feats, with a bit for each letter and for each footpath that opens from one side.
data Hop { gate: Address, to: Address, needs: u32 = 0, gives: u32 = 0 }

fn hops_over(errand: Errand, among: [Fence]) -> List<Hop> {
  var hops = errand.letters.map(house => Hop { gate: house, to: house })
  for at, fence in among {
    (gate, to) = (fence.gates[0], fence.path.other_end(fence.gates[0]))
    opened: u32 = if fence.gates.has(to) { 0 } else { 1 << (errand.letters.size + at) }
    hops.extend([Hop { gate, to, gives: opened }, Hop { gate: to, to: gate, needs: opened }])
  }

  for edit hop in hops {
    for at, house in errand.letters {
      if house == hop.to { hop.gives |= 1 << at }
    }
  }

  hops
}

data Plan { steps: Int = 0, feats: u32 = 0, hops: List<Hop> = [] }

// A hop that could follow one of the plans that have been settled.
data Option { steps: Int, after: Int, hop: Int }

fn is_shorter(a: Option, b: Option) -> Bool { a.steps < b.steps }

// The shortest plan that crosses only these fences, by Dijkstra's method, if it's under `limit`.
fn search(errand: Errand, among: [Fence], limit: Int) -> Plan? {
  hops = hops_over(errand, among)
  all_letters = (u32(1) << errand.letters.size) - 1
  var settled = List<Plan>(), options = Heap<Option>(), current = Plan {}

  // The steps to beat, for each set of feats and each last hop.
  var records = List.filled(hops.size << (errand.letters.size + among.size), limit)
  while current.feats & all_letters != all_letters {
    here = current.hops.last()?.to else errand.start
    for at, hop in hops {
      steps = current.steps + Leg { from: here, gate: hop.gate, to: hop.to }.steps()
      point = Int(current.feats | hop.gives) * hops.size + at
      if current.feats & hop.needs != hop.needs or steps >= records[point] { continue }
      records[point] = steps
      options.push(Option { steps, after: settled.size, hop: at }, is_shorter)
    }

    settled.push(current)
    option = try options.pop(is_shorter)
    (before, hop) = (settled[option.after], hops[option.hop])
    current = Plan {
      steps: option.steps,
      feats: before.feats | hop.gives,
      hops: before.hops + [hop],
    }
  }

  current
}

// Takes the hops by the moves that a player has.
fn follow(errand: Errand, hops: [Hop]) -> Walk {
  claim result.errand == errand and result.is_done()

  var route = Walk(errand)
  for hop in hops {
    route.go(:to_door(hop.gate))
    path = fences.footpath(hop.gate, hop.to) else continue
    route.go(if route.paths().find(path) is some(at) { :over_path(at) } else { :over_fence })
  }

  if not route.is_done() { panic("a plan delivers every letter") }
  route
}
