// Makes up errands that are worth puzzling over.
import random { Rng }

import ./camera { Point }
import ./city { Address }
import ./districts { Square }
import ./fences { Footpath }
import ./hilbert { Plot }
import ./keys { Keys }
import ./markers { house_place, path_place }
import ./planner
import ./walk { Errand }

pub fn deal(square: Square, letters: Int, paths: Int, seed: Int) -> Errand {
  var rng = random.new(seed)
  loop {
    errand = scatter(square, letters, paths, edit rng) else continue
    if is_interesting(errand, square) { return errand }
  }
}

// All that's left to chance in a round with keys.
pub data Mailbag { start: Address, letters: List<Address> }

pub fn Mailbag.errand(self, keys: Keys) -> Errand {
  claim result.start == @start and result.letters == @letters
  claim result.keys == some(keys) and result.paths.is_empty()

  Errand { start: @start, letters: @letters, paths: [], keys }
}

pub fn deal_with_keys(keys: Keys, letters: Size, seed: Int) -> Mailbag {
  require keys.count > 0
  claim result.letters.size == letters
  claim keys.cover(result.start) and every house in result.letters { keys.cover(house) }
  claim every at in 0..letters {
    result.letters[at] != result.start and not result.letters[..at].has(result.letters[at])
  }

  claim planner.shortest(result.errand(keys)).steps()
    < planner.shortest(result.errand(Keys { ..keys, count: keys.count - 1 })).steps()

  var rng = random.new(seed)
  (houses, one_fewer) = (keys.houses(), Keys { ..keys, count: keys.count - 1 })
  loop {
    var bag = Mailbag { start: houses[rng.below(houses.size)], letters: [] }
    while bag.letters.size < letters {
      house = houses[rng.below(houses.size)]
      if house != bag.start and not bag.letters.has(house) { bag.letters.push(house) }
    }

    fewest = planner.shortest(bag.errand(keys)).steps()
    if fewest < planner.shortest(bag.errand(one_fewer)).steps() { return bag }
  }
}

// The footpaths save a good deal, some of them are decoys, and the best walk is no longer than the
// street that's on the map.
fn is_interesting(errand: Errand, square: Square) -> Bool {
  best = planner.shortest(errand)
  2 <= best.legs.count(leg => leg.has_footpath()) < errand.paths.size
    and best.steps() < square.width * square.width
    and 3 * best.steps() <= 2 * planner.steps_by_street_alone(errand)
}

// This is none if the first markers leave no room for the rest.
fn scatter(square: Square, letters: Int, paths: Int, edit rng: Rng) -> Errand? {
  var errand = Errand { start: any_house(square, edit rng), letters: [], paths: [] }
  for _ in 0..1000 {
    if errand.paths.size < paths {
      path = any_footpath(square, edit rng) else continue
      if has_room(errand, square, path_place(path)) { errand.paths.push(path) }
    } else if errand.letters.size < letters {
      house = any_house(square, edit rng)
      if has_room(errand, square, house_place(house)) { errand.letters.push(house) }
    } else {
      return errand
    }
  }

  none
}

// Markers stay a finger's width apart, even on a phone.
fn has_room(errand: Errand, square: Square, place: Point) -> Bool {
  taken = markers.for_errand(errand).map(marker => marker.place()) + [house_place(errand.start)]
  taken.all(other => other.distance_to(place) >= F64(square.width) / 8.0)
}

fn house_in(square: Square, x: Int, y: Int) -> Address {
  city.house_at(Plot { x: square.x + x, y: square.y + y }) else panic("an errand is in the city")
}

// How many bends of the street fit across a square while all of it is on the screen.
fn bends_across(square: Square) -> Int { min(square.width, 16) }

// A distance into the square that's near the middle of a bend, so that from high up it's plain
// which stretch of the street a marker is on.
fn any_offset(square: Square, edit rng: Rng) -> Int {
  bend = square.width / bends_across(square)
  rng.below(bends_across(square)) * bend + rng.between(bend * 2 / 5, bend * 3 / 5)
}

fn any_house(square: Square, edit rng: Rng) -> Address {
  house_in(square, any_offset(square, edit rng), any_offset(square, edit rng))
}

// Tries a spot where a hedge could show while the whole square is on the screen.
fn any_footpath(square: Square, edit rng: Rng) -> Footpath? {
  bends = bends_across(square)
  line = rng.between(1, bends - 1) * (square.width / bends)
  along = any_offset(square, edit rng)
  path = try if rng.chance(0.5) {
    fences.footpath(house_in(square, line - 1, along), house_in(square, line, along))
  } else {
    fences.footpath(house_in(square, along, line - 1), house_in(square, along, line))
  }

  if path.gap() >= square.width * square.width / 12 { path } else { none }
}
