expect plot_of(0) == Plot { x: 0, y: 0 }
expect plot_of(4_294_967_295) == Plot { x: 65_535, y: 0 }
expect house_at(Plot { x: -1, y: 0 }) is none
expect house_at(Plot { x: 0, y: 65_536 }) is none
expect Side.all.map(side => neighbor(2, side)) == [some(1), some(13), some(7), some(3)]
expect Side.all.map(side => neighbor(0, side)) == [none, some(1), some(3), none]

// These two are in the middle of the northern edge, a twelfth of the street from either end.
expect neighbor(357_913_941, :east) == some(3_937_053_354)
