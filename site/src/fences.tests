import ./hilbert { Plot }

// The first houses are laid out like this:
//   0  1 14 15
//   3  2 13 12
//   4  7  8 11
//   5  6  9 10
//  58 57 54 53
expect back_fence(1) == some(Hint { house: 1, side: :east, neighbor: 14 })
expect back_fence(13) == some(Hint { house: 13, side: :west, neighbor: 2 })
expect back_fence(5) == some(Hint { house: 5, side: :south, neighbor: 58 })
expect back_fence(58) == some(Hint { house: 58, side: :north, neighbor: 5 })

test "the house in the south-west corner has the street on both sides, and so no fence" {
  corner = city.house_at(Plot { x: 0, y: 65_535 }) else panic("that's in the city")
  expect back_fence(corner) is none
}

expect footpath(58, 5) == some(Footpath { low: 5, high: 58 })
expect footpath(1, 14) is none  // They touch, but aren't far apart.
expect footpath(5, 57) is none  // They meet only at a corner.
expect footpath(5, 5) is none
