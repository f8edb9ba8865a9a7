expect read_address(" 4,294,967,295 ") == some(4_294_967_295)
expect read_address("0") == some(0)
expect read_address(each("", "-1", "1.5", "12b", "4294967296", "99999999999999999999999")) is none

test "what a resident says is true of the map" (house: Address) {
  said = gossip_at(house)
  (_, some(rest)) = said.cut_text("No.\u{a0}") else {
    expect house == 1_431_655_765 or house == 2_863_311_530  // These are the southern corners.
    return
  }

  other = read_address(rest.cut('.').0) else panic("that's no address")
  (here, there) = (city.plot_of(house), city.plot_of(other))
  direction = match (there.x - here.x, there.y - here.y) {
    (0, -1) => "north"
    (1, 0) => "east"
    (0, 1) => "south"
    (-1, 0) => "west"
    else => panic("the houses don't touch")
  }

  expect said.contains("to the {direction}, is {name_at(other)} at")
}

test "any house's number reads back, as an envelope or a door prints it" (house: Address) {
  expect read_address(each(numbered(house), house.with_commas())) == some(house)
}

// A plain model, which writes the text's digits in each way that's allowed, and looks for that in
// it.
fn meant_by(text: Str) -> Address? {
  digits = text.bytes.filter(byte => byte.is_digit())
  for separator in ["", ",", " "] {
    var written = ""
    for at, digit in digits {
      if at > 0 and (digits.size - at) % 3 == 0 { written.add(separator) }
      written.add("{Char(digit)}")
    }

    (before, some(after)) = text.replace("\u{a0}", " ").cut_text(written) else continue
    if before.trim().upper_ascii() is "" | "NO" | "NO." and after.is_blank() {
      return Address.of(try digits.parse_digits(10))
    }
  }

  none
}

const scraps = ["", "1", "02", "345", ",", " ", "\u{a0}", ".", "nO"]

test "whatever five scraps are typed, they're read just if they're a well-written number" {
  first = scraps[each(0..scraps.size)]
  for choice in 0..scraps.size.pow(4) {
    text =
      first + List.filled_by(4, at => scraps[choice / scraps.size.pow(at) % scraps.size]).join("")
    expect (text, read_address(text)) == (text, meant_by(text))
  }
}

test "a slip in a printed number is refused, unless what's left is well written" (house: Address) {
  printed = "No. {house.with_commas()}"
  for at in 0..printed.size {
    for scrap in scraps {
      for text in [
        printed[..at] + scrap + printed[at..],
        printed[..at] + scrap + printed[at + 1..],
      ] {
        expect (text, read_address(text)) == (text, meant_by(text))
      }
    }
  }
}

expect read_address(each("+1", "\t1", "1\n", "1_000", "N1", "No No 1", "No. 12.", "١٢")) is none
expect read_address("0".repeat(100_000) + "7") == some(7)
