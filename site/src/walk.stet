// A round in which the player looks for a short way to deliver all of the letters.
import ./city { Address, doors_apart }
import ./fences { Footpath }
import ./keys { Crossing, Keys }

// With keys, the player has to find each door and knock, and opens their own footpaths.
pub data Errand {
  start: Address,
  letters: List<Address>,
  paths: List<Footpath>,
  keys: Keys? = none,
}

// The first two have markers, and hold a position among the letters or the open footpaths. The
// other two are for an errand with keys.
pub type Move = to_letter(Int) | over_path(Int) | to_door(Address) | over_fence

pub fn Errand.offers(self, move: Move) -> Bool {
  match move {
    :to_letter(at) => 0 <= at < @letters.size
    :over_path(at) => 0 <= at < @paths.size
    :to_door(_) | :over_fence => false
  }
}

pub fn Errand.moves(self) -> List<Move> {
  claim every move: Move { result.has(move) == @offers(move) }

  List.filled_by(@letters.size, at => Move.to_letter(at))
    + List.filled_by(@paths.size, at => Move.over_path(at))
}

// A leg follows the street from `from` to `gate`. If `to` is another house, it then takes a
// footpath there. If it spends a key on that footpath, it `opens` it.
pub data Leg { from: Address, gate: Address, to: Address, opens: Footpath? = none }

pub fn Leg.has_footpath(self) -> Bool { @gate != @to }

// It's one step to the next door, or over a footpath.
pub fn Leg.steps(self) -> Int {
  claim result == steps_in(self)

  doors_apart(@from, @gate) + (if @has_footpath() { 1 } else { 0 })
}

pub fn Leg.passes(self, house: Address) -> Bool {
  claim result == is_on(self, house)

  min(@from, @gate) <= house <= max(@from, @gate) or house == @to
}

spec fn steps_in(leg: Leg) -> Int {
  (leg.gate - leg.from).abs() + (if leg.to == leg.gate { 0 } else { 1 })
}

spec fn is_on(leg: Leg, house: Address) -> Bool {
  leg.from <= house <= leg.gate or leg.gate <= house <= leg.from or house == leg.to
}

spec fn is_allowed(leg: Leg, paths: [Footpath]) -> Bool {
  leg.gate == leg.to or any path in paths { path.joins(leg.gate, leg.to) }
}

spec fn opened_by(legs: [Leg]) -> [Footpath] { legs.filter_map(leg => leg.opens) }

pub type Walk { pub readonly errand: Errand, pub readonly legs: List<Leg> }
  // A walk has no gaps, and leaves the street only by footpaths that are open by then.
  claim if @legs.size > 0 { @legs[0].from == @errand.start }
  claim every at in 1..@legs.size { @legs[at].from == @legs[at - 1].to }
  claim every at in 0..@legs.size {
    is_allowed(@legs[at], @errand.paths + opened_by(@legs[..at + 1]))
  }
  // A footpath is opened from the door where the player stands, to the neighbor in its hint.
  claim every leg in @legs {
    if leg.opens is some(path) {
      leg.gate == leg.from
        and path.joins(leg.from, leg.to)
        and @errand.keys is some(keys)
        and keys.fit(leg.from, leg.to)
    }
  }
  // No key is spent that the player hasn't got, and no footpath costs two.
  claim opened_by(@legs).size <= (@errand.keys?.count else 0)
  claim every at in 0..@legs.size {
    if @legs[at].opens is some(path) { not (@errand.paths + opened_by(@legs[..at])).has(path) }
  }

pub fn Walk.new(take errand: Errand) -> Walk {
  claim result.errand == old errand and result.legs.is_empty()

  Walk { errand, legs: [] }
}

pub fn Walk.position(self) -> Address { @legs.last()?.to else @errand.start }

pub fn Walk.steps(self) -> Int {
  claim result == @legs.sum(steps_in)

  @legs.sum(leg => leg.steps())
}

// The footpaths that are open.
pub fn Walk.paths(self) -> List<Footpath> {
  claim result == @errand.paths + opened_by(@legs)
  claim if @errand.keys is none { result == @errand.paths }

  @errand.paths + @legs.filter_map(leg => leg.opens)
}

pub fn Walk.keys_left(self) -> Int {
  claim result >= 0
  claim if @errand.keys is some(keys) and @errand.paths.is_empty() {
    result + @paths().size == keys.count
  }

  (@errand.keys?.count else 0) - @legs.filter_map(leg => leg.opens).size
}

// With keys, a letter is delivered by the knock that ends each leg. Without, it's delivered by
// passing its house, even on the way to somewhere else.
pub fn Walk.has_served(self, house: Address) -> Bool {
  claim if @errand.keys is none {
    result == any leg in @legs { is_on(leg, house) }
  }

  claim if @errand.keys is not none {
    result == any leg in @legs { leg.to == house }
  }

  @legs.any(leg => if @errand.keys is none { leg.passes(house) } else { leg.to == house })
}

pub fn Walk.undelivered(self) -> List<Address> {
  @errand.letters.filter(house => not @has_served(house))
}

pub fn Walk.is_done(self) -> Bool {
  claim result == every house in @errand.letters { @has_served(house) }

  @undelivered().is_empty()
}

// The way over the back fence of the house where the player stands.
pub fn Walk.crossing(self) -> Crossing {
  spec here = @position()
  claim if result is :by(path) {
    path.joins(here, path.other_end(here))
      and @errand.keys is some(keys)
      and keys.fit(here, path.other_end(here))
      and (@keys_left() > 0 or @paths().has(path))
  }

  // Nobody is turned back who has a key, or whose footpath is open already.
  claim every neighbor: Address {
    if @errand.keys is some(keys) and keys.fit(here, neighbor) and result is :refused(why) {
      why == :no_key
        and @keys_left() == 0
        and every path in @paths() { not path.joins(here, neighbor) }
    }
  }

  keys = @errand.keys else return :refused(:no_key)
  way = keys.crossing_from(@position())
  if way is :by(path) and @keys_left() == 0 and not @paths().has(path) {
    :refused(:no_key)
  } else {
    way
  }
}

pub fn Walk.offers(self, move: Move) -> Bool {
  claim if @errand.keys is none { result == @errand.offers(move) }
  claim if @errand.keys is not none and move is :to_letter(_) { not result }
  claim if move is :over_path(at) { result == (@paths().get(at) is not none) }
  claim if move is :over_fence { result == (@crossing() is not :refused(_)) }
  claim if @errand.keys is some(keys) and move is :to_door(house) {
    result == (keys.square.has(city.plot_of(house)) and house != @position())
  }

  match move {
    :to_letter(_) => @errand.keys is none and @errand.offers(move)
    :over_path(at) => 0 <= at < @paths().size
    :to_door(house) => @errand.keys is some(keys) and keys.cover(house) and house != @position()
    :over_fence => @crossing() is :by(_)
  }
}

// The leg that a move would add. A footpath is entered by whichever end is the shorter walk away.
pub fn Walk.leg_for(self, move: Move) -> Leg {
  require @offers(move)
  claim result.from == @position()
  claim if move is :to_letter(at) {
    result.gate == @errand.letters[at] and result.to == result.gate
  }

  claim if move is :over_path(at) {
    min(result.gate, result.to) == @paths()[at].low
      and max(result.gate, result.to) == @paths()[at].high
      and (result.gate - result.from).abs() <= (result.to - result.from).abs()
  }

  claim if move is :to_door(house) { result.gate == house and result.to == house }
  claim if move is :over_fence {
    result.gate == result.from and fences.back_fence(result.from)?.neighbor == some(result.to)
  }

  // Only going over a fence that has no footpath yet costs a key.
  claim (result.opens is not none) == (move is :over_fence and not is_allowed(result, @paths()))

  from = @position()
  match move {
    :to_letter(at) => Leg { from, gate: @errand.letters[at], to: @errand.letters[at] }
    :over_path(at) => {
      path = @paths()[at]
      if doors_apart(from, path.low) <= doors_apart(from, path.high) {
        Leg { from, gate: path.low, to: path.high }
      } else {
        Leg { from, gate: path.high, to: path.low }
      }
    }
    :to_door(house) => Leg { from, gate: house, to: house }
    :over_fence => {
      :by(path) = @crossing() else panic("the move is on offer")
      Leg {
        from,
        gate: from,
        to: path.other_end(from),
        opens: if @paths().has(path) { none } else { path },
      }
    }
  }
}

pub fn Walk.allows(self, move: Move) -> Bool {
  if not @offers(move) { return false }
  match move {
    :to_letter(at) => not @has_served(@errand.letters[at])
    else => not @is_done()
  }
}

pub fn Walk.go(edit self, move: Move) {
  spec is_pointless = not old @offers(move)
    or old @is_done()
    or move is :to_letter(at) and old @has_served(@errand.letters[at])
  claim @errand == old @errand
  claim if is_pointless { @legs == old @legs } else { @legs == old @legs + [old @leg_for(move)] }

  // A letter that's tapped is never left in the bag, and no move puts one back there.
  claim if old @offers(move) and move is :to_letter(at) { @has_served(@errand.letters[at]) }
  claim every house: Address {
    if (old self).has_served(house) { @has_served(house) }
  }

  // With keys, a move looks houses up on the curve, which takes 17 nested calls.
  claim never panics except ["deep recursion"]
  claim terminates

  if @allows(move) { @legs.push(@leg_for(move)) }
}

pub fn Walk.undo(edit self) {
  claim @errand == old @errand
  claim @legs == (old @legs)[..max(old @legs.size - 1, 0)]
  claim never panics
  claim terminates

  _ = @legs.pop()
}

pub fn in_steps(count: Int) -> Text {
  if count == 1 { "1 step" } else { "{count.with_commas()} steps" }
}

// Three stars leave a twentieth to spare, since nobody can judge a billion steps exactly by eye.
pub fn stars(steps: Int, fewest: Int) -> Int {
  require fewest >= 0
  claim 1 <= result <= 3
  claim (result == 3) == (100 * steps <= 105 * fewest)
  claim (result >= 2) == (100 * steps <= 150 * fewest)

  if steps <= fewest + fewest / 20 { 3 } else if steps <= fewest + fewest / 2 { 2 } else { 1 }
}
