const first_sixteen = District { level: 2, index: 0 }

expect whole_city.last() == 4_294_967_295
expect first_sixteen.part(:d).square() == Square { x: 2, y: 0, width: 2 }
expect first_sixteen.postcode(13) == [Quarter.d, Quarter.b]
expect first_sixteen.corner_of(:b) == :south_west and not first_sixteen.turns_clockwise()
expect first_sixteen.part(:d).corner_of(:a) == :south_east
expect around(5, 0).widened_to(5) == around(5, 0)
expect around(5, 0).widened_to(8) == first_sixteen
expect around(5, 0).widened_to(4_000_000_000) == whole_city

fn spelled(postcode: [Quarter]) -> Text { postcode.map(quarter => quarter.letter).join("") }

// A postcode is the end of the address in base four, where this one is 1021 2112 0002 3102.
expect spelled(whole_city.postcode(1_234_567_890)) == "BACBCBBCAAACDBAC"
expect spelled(around(1_234_567_890, 6).postcode(1_234_567_890)) == "ACDBAC"

test "a district's square has just the houses that its sign names" (
  address: Address,
  level: Order,
  offset: u32,
) {
  district = around(address, level)
  expect district.has(address) and district.square().has(city.plot_of(address))

  inside = district.first() + offset % hilbert.length(level)
  for number in [
    district.first() - 1,
    district.first(),
    inside,
    district.last(),
    district.last() + 1,
  ] {
    other = Address.of(number) else continue
    expect district.square().has(city.plot_of(other)) == district.has(other)
  }
}

test "B and C repeat their district's fold, and A and D turn the other way" (address: Address) {
  district = around(address, each(2, 3, 9, 16))
  for quarter in Quarter.all {
    part = district.part(quarter)
    if quarter is :b | :c {
      expect Quarter.all.all(inner => part.corner_of(inner) == district.corner_of(inner))
    } else {
      expect part.turns_clockwise() != district.turns_clockwise()
    }
  }
}

test "the street comes into a district at the very corner that quarter A is in" (address: Address) {
  district = around(address, each(1..17))
  Square { x, y, width } = district.square()
  (east, south) = (x + width - 1, y + width - 1)
  entrance = match district.corner_of(:a) {
    :north_west => Plot { x, y }
    :north_east => Plot { x: east, y }
    :south_east => Plot { x: east, y: south }
    :south_west => Plot { x, y: south }
  }

  expect city.plot_of(district.first()) == entrance
}
