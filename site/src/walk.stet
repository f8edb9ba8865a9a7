// A round in which the houses are marked, and the player looks for a short way past all of them.
import ./city { Address, doors_apart }
import ./fences { Footpath }

pub data Errand { start: Address, letters: List<Address>, paths: List<Footpath> }

// Each holds a position in one of the errand's lists.
pub type Move = to_letter(Int) | over_path(Int)

pub fn Errand.offers(self, move: Move) -> Bool {
  match move {
    :to_letter(at) => 0 <= at < @letters.size
    :over_path(at) => 0 <= at < @paths.size
  }
}

pub fn Errand.moves(self) -> List<Move> {
  claim every move: Move { result.has(move) == @offers(move) }

  List.filled_by(@letters.size, at => Move.to_letter(at))
    + List.filled_by(@paths.size, at => Move.over_path(at))
}

// A leg follows the street from `from` to `gate`. If `to` is another house, it then takes a
// footpath there.
pub data Leg { from: Address, gate: Address, to: Address }

pub fn Leg.has_footpath(self) -> Bool { @gate != @to }

// It's one step to the next door, or over a footpath.
pub fn Leg.steps(self) -> Int {
  claim result == steps_in(self)

  doors_apart(@from, @gate) + (if @has_footpath() { 1 } else { 0 })
}

pub fn Leg.passes(self, house: Address) -> Bool {
  claim result == is_on(self, house)

  min(@from, @gate) <= house <= max(@from, @gate) or house == @to
}

spec fn steps_in(leg: Leg) -> Int {
  (leg.gate - leg.from).abs() + (if leg.to == leg.gate { 0 } else { 1 })
}

spec fn is_on(leg: Leg, house: Address) -> Bool {
  leg.from <= house <= leg.gate or leg.gate <= house <= leg.from or house == leg.to
}

spec fn is_allowed(leg: Leg, paths: [Footpath]) -> Bool {
  leg.gate == leg.to or any path in paths {
    path.low == min(leg.gate, leg.to) and path.high == max(leg.gate, leg.to)
  }
}

pub type Walk { pub readonly errand: Errand, pub readonly legs: List<Leg> }
  // A walk has no gaps, and leaves the street only by the footpaths on offer.
  claim if @legs.size > 0 { @legs[0].from == @errand.start }
  claim every at in 1..@legs.size { @legs[at].from == @legs[at - 1].to }
  claim every leg in @legs { is_allowed(leg, @errand.paths) }

pub fn Walk.new(take errand: Errand) -> Walk {
  claim result.errand == old errand and result.legs.is_empty()

  Walk { errand, legs: [] }
}

pub fn Walk.position(self) -> Address { @legs.last()?.to else @errand.start }

pub fn Walk.steps(self) -> Int {
  claim result == @legs.sum(steps_in)

  @legs.sum(leg => leg.steps())
}

// A letter is delivered by passing its house, even on the way to somewhere else.
pub fn Walk.has_passed(self, house: Address) -> Bool {
  claim result == any leg in @legs { is_on(leg, house) }

  @legs.any(leg => leg.passes(house))
}

pub fn Walk.undelivered(self) -> List<Address> {
  @errand.letters.filter(house => not @has_passed(house))
}

pub fn Walk.is_done(self) -> Bool {
  claim result == every house in @errand.letters { @has_passed(house) }

  @undelivered().is_empty()
}

// The leg that a move would add. A footpath is entered by whichever end is the shorter walk away.
pub fn Walk.leg_for(self, move: Move) -> Leg {
  require @errand.offers(move)
  claim result.from == @position()
  claim if move is :to_letter(at) {
    result.gate == @errand.letters[at] and result.to == result.gate
  }

  claim if move is :over_path(at) {
    min(result.gate, result.to) == @errand.paths[at].low
      and max(result.gate, result.to) == @errand.paths[at].high
      and (result.gate - result.from).abs() <= (result.to - result.from).abs()
  }

  from = @position()
  match move {
    :to_letter(at) => Leg { from, gate: @errand.letters[at], to: @errand.letters[at] }
    :over_path(at) => {
      path = @errand.paths[at]
      if doors_apart(from, path.low) <= doors_apart(from, path.high) {
        Leg { from, gate: path.low, to: path.high }
      } else {
        Leg { from, gate: path.high, to: path.low }
      }
    }
  }
}

pub fn Walk.allows(self, move: Move) -> Bool {
  require @errand.offers(move)

  match move {
    :to_letter(at) => not @has_passed(@errand.letters[at])
    :over_path(_) => not @is_done()
  }
}

pub fn Walk.go(edit self, move: Move) {
  require @errand.offers(move)
  spec is_pointless =
    old @is_done() or move is :to_letter(at) and old @has_passed(@errand.letters[at])
  claim @errand == old @errand
  claim if is_pointless { @legs == old @legs } else { @legs == old @legs + [old @leg_for(move)] }

  // A letter that's tapped is never left in the bag, and no move puts one back there.
  claim if move is :to_letter(at) { @has_passed(@errand.letters[at]) }
  claim every house: Address {
    if (old self).has_passed(house) { @has_passed(house) }
  }

  claim never panics
  claim terminates

  if @allows(move) { @legs.push(@leg_for(move)) }
}

pub fn Walk.undo(edit self) {
  claim @errand == old @errand
  claim @legs == (old @legs)[..max(old @legs.size - 1, 0)]
  claim never panics
  claim terminates

  _ = @legs.pop()
}

// Three stars leave a twentieth to spare, since nobody can judge a billion steps exactly by eye.
pub fn stars(steps: Int, fewest: Int) -> Int {
  require fewest >= 0
  claim 1 <= result <= 3
  claim (result == 3) == (100 * steps <= 105 * fewest)
  claim (result >= 2) == (100 * steps <= 150 * fewest)

  if steps <= fewest + fewest / 20 { 3 } else if steps <= fewest + fewest / 2 { 2 } else { 1 }
}
