// The city is a square of 65,536 by 65,536 houses, which are numbered from 0 along one street.
import ./hilbert { Plot, max_order, share_a_side }

pub const width = 65_536
pub const house_count = 4_294_967_296

pub type Address = Int where 0 <= it < house_count

pub table Side | dx: Int | dy: Int {
  north        | 0       | -1
  east         | 1       | 0
  south        | 0       | 1
  west         | -1      | 0
}

pub fn plot_of(address: Address) -> Plot {
  claim 0 <= result.x < width and 0 <= result.y < width
  claim terminates

  hilbert.plot_at(max_order, address)
}

// The address of the house on a plot, or none outside the city.
pub fn house_at(plot: Plot) -> Address? {
  claim (result is not none) == (0 <= plot.x < width and 0 <= plot.y < width)
  claim if result is some(address) { plot_of(address) == plot }
  claim terminates

  if not plot.is_inside(max_order) { return none }
  proof hilbert.plot_comes_back(max_order, plot)
  hilbert.index_at(max_order, plot)
}

pub spec fn touch(a: Address, b: Address) -> Bool { share_a_side(plot_of(a), plot_of(b)) }

pub spec fn is_beside(house: Address, side: Side, other: Address) -> Bool {
  (here, there) = (plot_of(house), plot_of(other))
  match side {
    :north => there.x == here.x and there.y == here.y - 1
    :east => there.x == here.x + 1 and there.y == here.y
    :south => there.x == here.x and there.y == here.y + 1
    :west => there.x == here.x - 1 and there.y == here.y
  }
}

// The house on one side of another, or none at the edge of the city.
pub fn neighbor(house: Address, side: Side) -> Address? {
  claim every other: Address { (result == some(other)) == is_beside(house, side, other) }
  claim terminates

  prove every other: Address { house_at(plot_of(other)) == some(other) } by { has_one_house(other) }
  plot = plot_of(house)
  house_at(Plot { x: plot.x + side.dx, y: plot.y + side.dy })
}

pub fn doors_apart(a: Address, b: Address) -> Int { (a - b).abs() }

// With the claims of `house_at`, this pairs the addresses and the houses off exactly.
pub proof fn has_one_house(address: Address) {
  claim house_at(plot_of(address)) == some(address)

  hilbert.index_comes_back(max_order, address)
}

pub proof fn consecutive_houses_touch(house: Address, next: Address) {
  require next == house + 1
  claim touch(house, next)

  hilbert.never_jumps(max_order, house)
}
