// A fence divides two houses that touch on the map but don't follow each other on the street.
// Hints and footpaths are both about fences. Only this file can make either, so the claims on
// their types cover every one that the page shows.
import ./city { Address, Side, doors_apart, is_beside, touch }

// A claim says nothing about a call that panics or never ends. This line rules out the first, here
// and in city and hilbert, and each `claim terminates` rules out the second.
must not panic

// Two houses are far apart when their numbers differ by at least this much. The claims below
// spell the number out, so that a slip here can't loosen them.
pub const far_apart = 20

// The resident of `house` says that `neighbor` lives over the back fence, on that `side`.
pub type Hint {
  pub readonly house: Address,
  pub readonly side: Side,
  pub readonly neighbor: Address,
}
  claim is_beside(@house, @side, @neighbor)
  claim (@house - @neighbor).abs() > 1

pub fn Hint.gap(self) -> Int {
  claim result == (@house - @neighbor).abs()

  doors_apart(@house, @neighbor)
}

// Of a house's fences, the back one is that whose other side is farthest along the street.
pub fn back_fence(house: Address) -> Hint? {
  claim if result is some(hint) { hint.house == house }
  claim every other: Address {
    if touch(house, other) and (house - other).abs() > 1 {
      result is some(hint) and (house - other).abs() <= (house - hint.neighbor).abs()
    }
  }

  // A resident with no hint says that the city ends there, and so it does, on two sides.
  spec plot = city.plot_of(house)
  claim if result is none { plot.x is 0 | 65_535 and plot.y is 0 | 65_535 }

  claim terminates

  wider(
    wider(fence(house, :north), fence(house, :east)),
    wider(fence(house, :south), fence(house, :west)),
  )
}

fn fence(house: Address, side: Side) -> Hint? {
  neighbor = try city.neighbor(house, side)
  if doors_apart(house, neighbor) > 1 { Hint { house, side, neighbor } } else { none }
}

// Without a fence, the only neighbors are one door away.
fn gap_of(hint: Hint?) -> Int { hint?.gap() else 1 }

fn wider(a: Hint?, b: Hint?) -> Hint? {
  if gap_of(b) > gap_of(a) { b } else { a }
}

// A shortcut between two gardens.
pub type Footpath { pub readonly low: Address, pub readonly high: Address }
  claim touch(@low, @high)
  claim @high - @low >= 20

pub fn footpath(a: Address, b: Address) -> Footpath? {
  claim (result is not none) == (touch(a, b) and (a - b).abs() >= 20)
  claim if result is some(path) { path.low == min(a, b) and path.high == max(a, b) }
  claim terminates

  (from, to) = (city.plot_of(a), city.plot_of(b))
  are_touching = (from.x - to.x).abs() + (from.y - to.y).abs() == 1
  if not are_touching or doors_apart(a, b) < far_apart { return none }
  Footpath { low: min(a, b), high: max(a, b) }
}

pub fn Footpath.gap(self) -> Int { @high - @low }

pub fn Footpath.other_end(self, end: Address) -> Address {
  if end == @low { @high } else { @low }
}

pub spec fn Footpath.joins(self, a: Address, b: Address) -> Bool {
  @low == min(a, b) and @high == max(a, b)
}
