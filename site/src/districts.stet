// The city has four quarters, each of those has four, and so on down to single houses. Each of
// these districts is both a square on the map and one unbroken stretch of the street.
import ./city { Address }
import ./hilbert { Order, Plot, max_order }

must not panic

// Quarters are lettered in the order that the street visits them.
pub table Quarter | letter: Str {
  a               | "A"
  b               | "B"
  c               | "C"
  d               | "D"
}

pub data Square { x: Size, y: Size, width: Size }

pub fn Square.has(self, plot: Plot) -> Bool {
  @x <= plot.x < @x + @width and @y <= plot.y < @y + @width
}

// A district of level n is 2^n houses wide. Its index counts those of its level along the street.
pub data District { level: Order, index: Int } where 0 <= index < hilbert.length(max_order - level)

pub const whole_city = District { level: max_order, index: 0 }

pub fn around(address: Address, level: Order) -> District {
  claim result.level == level and result.has(address)

  District { level, index: address / hilbert.length(level) }
}

pub fn District.first(self) -> Address { @index * hilbert.length(@level) }
pub fn District.last(self) -> Address { (@index + 1) * hilbert.length(@level) - 1 }
pub fn District.has(self, address: Address) -> Bool { @first() <= address <= @last() }

// Which quarter of the next larger district this is.
pub fn District.quarter(self) -> Quarter { Quarter.all[@index % 4] }

pub fn District.part(self, quarter: Quarter) -> District {
  require @level > 0
  claim result.level == @level - 1 and result.quarter() == quarter
  claim result.first() == @first() + Int(quarter) * hilbert.length(@level - 1)

  District { level: @level - 1, index: 4 * @index + Int(quarter) }
}

// The districts of one level lie along a coarser Hilbert curve, just as houses do on the street.
pub fn District.square(self) -> Square {
  width = hilbert.width(@level)
  place = hilbert.plot_at(max_order - @level, @index)
  Square { x: place.x * width, y: place.y * width, width }
}

// The smallest district that has both this one and the address in it.
pub fn District.widened_to(self, address: Address) -> District {
  claim result.level >= @level and result.has(@first()) and result.has(address)
  claim every level in @level..result.level { not around(@first(), level).has(address) }
  claim terminates

  for level in @level..max_order {
    wider = around(@first(), level)
    if wider.has(address) { return wider }
  }

  whole_city
}

// The quarters to go into, one inside another, to get from this district to one of its houses.
pub fn District.postcode(self, address: Address) -> List<Quarter> {
  claim result.size == @level

  // However far the player has followed it, the next letter names the quarter that has the house.
  claim every reached: District {
    if 0 < reached.level <= @level and reached.has(address) {
      reached.part(result[@level - reached.level]).has(address)
    }
  }

  claim terminates

  List.filled_by(@level, depth => around(address, @level - 1 - depth).quarter())
}

pub table Corner | words: Str {
  north_west     | "north-west"
  north_east     | "north-east"
  south_east     | "south-east"
  south_west     | "south-west"
}

pub fn District.corner_of(self, quarter: Quarter) -> Corner {
  require @level > 0

  (whole, part) = (@square(), @part(quarter).square())
  match (part.y == whole.y, part.x == whole.x) {
    (true, true) => :north_west
    (true, false) => :north_east
    (false, false) => :south_east
    (false, true) => :south_west
  }
}

pub fn District.turns_clockwise(self) -> Bool {
  require @level > 0

  Int(@corner_of(:b)) == (Int(@corner_of(:a)) + 1) % 4
}

// The numbers on a district's sign are those of just the houses in its square.
pub proof fn signs_are_true(district: District, house: Address) {
  claim district.square().has(city.plot_of(house)) == (district.first() <= house <= district.last())
  claim district.square().has(city.plot_of(house)) == district.has(house)

  (order, own) = (max_order - district.level, around(house, district.level))
  lies_in_its_district(house, district.level)
  hilbert.index_comes_back(order, district.index)
  hilbert.index_comes_back(order, own.index)
}

proof fn lies_in_its_district(house: Address, level: Order) {
  claim around(house, level).square().has(city.plot_of(house))

  if level > 0 {
    lies_in_its_district(house, level - 1)
    hilbert.blocks_follow_the_curve(max_order - level + 1, around(house, level - 1).index)
  }
}
