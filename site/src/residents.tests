expect read_address(" 4,294,967,295 ") == some(4_294_967_295)
expect read_address("0") == some(0)
expect read_address(each("", "-1", "1.5", "12b", "4294967296", "99999999999999999999999")) is none

test "what a resident says is true of the map" (house: Address) {
  said = gossip_at(house)
  (_, some(rest)) = said.cut_text("No.\u{a0}") else {
    expect house == 1_431_655_765 or house == 2_863_311_530  // These are the southern corners.
    return
  }

  other = read_address(rest.cut('.').0) else panic("that's no address")
  (here, there) = (city.plot_of(house), city.plot_of(other))
  direction = match (there.x - here.x, there.y - here.y) {
    (0, -1) => "north"
    (1, 0) => "east"
    (0, 1) => "south"
    (-1, 0) => "west"
    else => panic("the houses don't touch")
  }

  expect said.contains("to the {direction}, is {name_at(other)} at")
}
