import random

import ./districts { Square }
import ./errands
import ./helpers { across_the_city, asking_errand }
import ./hilbert { Plot }
import ./planner

const long_way = Square { x: 16, y: 0, width: 16 }
const four_corners = Square { x: 32_760, y: 32_760, width: 16 }

// Opening the fence between 394 and 415 from the wrong side would give 42.
test "a footpath is opened only from the side whose hint leads over it" {
  expect planner.shortest(asking_errand()).steps() == 56
  expect planner.steps_by_street_alone(asking_errand()) == 136
}

test "the fewest possible counts each footpath as one step, though it saves a billion" {
  errand = across_the_city.bag().errand(Keys { count: 3, square: four_corners })
  expect planner.shortest(errand).steps() == 77
  expect planner.steps_by_street_alone(errand) == 4_294_967_297
}

fn any_errand(keys: Keys, letters: Int, seed: Int) -> Errand {
  var rng = random.new(seed)
  houses = rng.sample(keys.houses(), letters + 1)
  Errand { start: houses[0], letters: houses[1..], paths: [], keys }
}

// A plain model, from the rules alone. It tries everything that a player can do, a door at a time.
data Standing { house: Address, left: List<Address>, open: List<(Address, Address)> }

fn is_sooner(a: (Int, Standing), b: (Int, Standing)) -> Bool { a.0 < b.0 }

fn fewest_steps(start: Address, letters: [Address], key_count: Int, square: Square) -> Int {
  plots = List.filled_by(square.width * square.width, at => Plot {
    x: square.x + at % square.width,
    y: square.y + at / square.width,
  })

  houses = plots.filter_map(city.house_at).sorted()
  hints = houses.map(house => fences.back_fence(house)?.neighbor)
  var seen = Set<Standing>(), waiting = Heap<(Int, Standing)>()
  waiting.push((0, Standing { house: start, left: letters, open: [] }), is_sooner)
  loop {
    (steps, now) = waiting.pop(is_sooner) else panic("the street reaches every house")
    if now.left.is_empty() { return steps }
    if not seen.add(now) { continue }

    at = houses.partition_point(house => house < now.house)
    var ways = List<(Int, Address, List<(Address, Address)>)>()
    for next in [at - 1, at + 1].filter_map(other => houses.get(other)) {
      ways.push(((next - now.house).abs(), next, now.open))
    }

    for (low, high) in now.open {
      if low == now.house { ways.push((1, high, now.open)) }
      if high == now.house { ways.push((1, low, now.open)) }
    }

    if hints[at] is some(next)
        and now.open.size < key_count
        and (next - now.house).abs() >= 20
        and houses.has(next) {
      ways.push((1, next, (now.open + [(min(next, now.house), max(next, now.house))]).sorted()))
    }

    for (cost, house, open) in ways {
      left = now.left.filter(letter => letter != house)
      waiting.push((steps + cost, Standing { house, left, open }), is_sooner)
    }
  }
}

fn expect_fewest(square: Square, letters: Int, count: Int, seed: Int) {
  errand = any_errand(Keys { count, square }, letters, seed)
  expect planner.shortest(errand).steps()
    == fewest_steps(errand.start, errand.letters, count, square)
  expect planner.steps_by_street_alone(errand)
    == fewest_steps(errand.start, errand.letters, 0, square)
}

test "among 64 houses, no walk with up to three keys is shorter than the planner's" {
  set_time_limit(120s)
  square = each(Square { x: 20, y: 4, width: 8 }, Square { x: 32_764, y: 32_764, width: 8 })
  expect_fewest(square, 4, each(1..=3), each(0..20))
}

test "among a round's 256 houses, no walk with two keys is shorter than the planner's" {
  set_time_limit(120s)
  expect_fewest(each(long_way, four_corners), 3, 2, each(0..15))
}

// These are the errands that a planner gets wrong if it takes every footpath to be open already.
test "where the best footpaths can't be opened in time, no walk is shorter than the planner's" {
  set_time_limit(120s)
  keys = Keys { count: 2, square: long_way }
  (all, batch) = (openable(keys), each(0..4))
  var awkward = 0
  for seed in 40 * batch..40 * (batch + 1) {
    errand = any_errand(keys, 3, seed)
    steps = shortest(errand, keys).steps()
    if choices(errand, all, 2).all(choice => choice.at_least >= steps) { continue }
    expect_fewest(long_way, 3, 2, seed)
    awkward += 1
  }

  expect awkward > 0
}

// Of 3,000 errands, these have the most sets of footpaths that look better than they are.
test "in round 12's most awkward errands, no walk is shorter than the planner's" {
  set_time_limit(300s)
  expect_fewest(four_corners, 4, 3, each(2396, 1174))
}

test "it can pay to come back over a footpath against its hint" {
  keys = Keys { count: 1, square: long_way }
  best = shortest(Errand { start: 287, letters: [266, 295], paths: [], keys }, keys)
  expect best.legs.map(leg => leg.to) == [266, 287, 295] and best.steps() == 10
}

test "a full-sized deal's fewest possible is the fewest, and it needs every key" {
  set_time_limit(300s)
  (square, letters, count) = each((long_way, 3, 2), (four_corners, 4, 3))
  keys = Keys { count, square }
  errand = errands.deal_with_keys(keys, letters, each(0..6)).errand(keys)
  fewest = planner.shortest(errand).steps()
  expect fewest == fewest_steps(errand.start, errand.letters, count, square)
  expect fewest < fewest_steps(errand.start, errand.letters, count - 1, square)
}

test "whatever the seed, a deal takes more steps with one key fewer" (seed: u32) {
  keys = Keys { count: 2, square: long_way }
  errand = errands.deal_with_keys(keys, 3, seed).errand(keys)
  expect planner.shortest(errand).steps() < fewest_steps(errand.start, errand.letters, 1, long_way)
}
