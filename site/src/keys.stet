// The keys that a player opens footpaths with, and which fences they fit.
import ./city { Address }
import ./districts { Square }
import ./fences { Footpath }
import ./hilbert { Plot }

must not panic

// They're good for the houses in `square`.
pub data Keys { count: Size, square: Square }

// Why the player can't go over the back fence.
pub type Refusal = no_neighbor | outside | too_near | no_key

pub type Crossing = by(Footpath) | refused(Refusal)

pub fn Keys.cover(self, house: Address) -> Bool { @square.has(city.plot_of(house)) }

pub fn Keys.houses(self) -> List<Address> {
  claim every house in result { @cover(house) }

  var houses = List<Address>()
  for y in @square.y..@square.y + @square.width {
    for x in @square.x..@square.x + @square.width {
      if city.house_at(Plot { x, y }) is some(house) { houses.push(house) }
    }
  }

  houses
}

// `neighbor` is the very one in the hint at `house`, and is in the round and far enough away.
pub spec fn Keys.fit(self, house: Address, neighbor: Address) -> Bool {
  fences.back_fence(house)?.neighbor == some(neighbor)
    and @square.has(city.plot_of(neighbor))
    and (house - neighbor).abs() >= 20
}

// The footpath that a key would open from this house.
pub fn Keys.crossing_from(self, house: Address) -> Crossing {
  claim match result {
    :by(path) => @fit(house, path.other_end(house)) and path.joins(house, path.other_end(house))
    :refused(why) => why != :no_key and every neighbor: Address { not @fit(house, neighbor) }
  }

  claim terminates

  hint = fences.back_fence(house) else return :refused(:no_neighbor)
  if not @cover(hint.neighbor) { return :refused(:outside) }
  path = fences.footpath(house, hint.neighbor) else return :refused(:too_near)
  :by(path)
}
