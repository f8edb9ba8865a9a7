// Who lives where. Everything about a resident follows from their address, so what a neighbor says
// about them is what you'll find when you knock.
import random

import ./city { Address }
import ./fences

const given_names: List<Text> = [
  "Ada", "Amara", "Basil", "Bea", "Cosmo", "Dara", "Edie", "Emmy", "Farid", "Greta", "Hana", "Hugo",
  "Ines", "Ivo", "Juno", "Kofi", "Lena", "Milo", "Nadia", "Odile", "Otto", "Priya", "Quentin",
  "Rosa", "Sami", "Tove", "Uma", "Vera", "Wen", "Xavier", "Yusuf", "Zora",
]

const family_names: List<Text> = [
  "Abara", "Bellweather", "Cantor", "Dimmock", "Eze", "Fennel", "Gosper", "Haddad", "Ito",
  "Juniper", "Koch", "Larkin", "Moore", "Nakamura", "Okafor", "Peano", "Quill", "Rao", "Santos",
  "Thistle", "Underhill", "Varga", "Wimple", "Yilmaz",
]

const habits: List<Text> = [
  "Their plums drop on my lawn.",
  "They still have my ladder.",
  "We share a cat.",
  "They practice the tuba at dawn.",
  "We pass soup over the hedge.",
  "Their bees adore my lavender.",
  "We've had a game of chess going for years.",
  "I can smell their toast from here.",
  "Their hens lay in my rhubarb.",
  "One day I'll walk round and see their front door.",
]

pub fn name_at(house: Address) -> Text {
  var rng = random.new(house)
  "{given_names[rng.below(given_names.size)]} {family_names[rng.below(family_names.size)]}"
}

// The space is one that a line can't break at.
pub fn numbered(house: Address) -> Text { "No.\u{a0}{house.with_commas()}" }

// What the resident says about who lives over the back fence.
pub fn gossip_at(house: Address) -> Text {
  hint =
    fences.back_fence(house) else return "Nobody lives over my back fence. The city ends there."
  habit = habits[(house + hint.neighbor) / 2 % habits.size]
  "Over my back fence, to the {hint.side.name}, is {name_at(hint.neighbor)} at {numbered(hint.neighbor)}. {habit}"
}

const space = ascii_set(" ")

// Reads a number as people write it: bare or grouped in threes, and perhaps after "No." or "No".
pub fn read_address(text: Str) -> Address? {
  plain = text.replace("\u{a0}", " ").lower_ascii()
  trimmed = plain.trim_chars(space)
  number = trimmed.strip_prefix("no.") else trimmed.strip_prefix("no") else trimmed
  Address.of(try read_digits(number.trim_start_chars(space)))
}

fn read_digits(number: [u8]) -> Int? {
  separator: u8 = if number.has(',') { ',' } else { ' ' }
  if number.has(separator) and not is_in_threes(number, separator) { return none }
  number.filter(byte => byte != separator).parse_digits(10)
}

// Counting from the right, the separators are just every fourth byte, and none comes first.
fn is_in_threes(number: [u8], separator: u8) -> Bool {
  for at, byte in number {
    if (byte == separator) != ((number.size - at) % 4 == 0) { return false }
  }

  number.size % 4 != 0
}

proof fn commas_are_in_threes(house: Address) {
  claim is_in_threes(house.with_commas(), ',')

  // There are few enough digits to take each length in turn.
  prove 1 <= decimal(house).size <= 10
}

proof fn commas_come_out(house: Address) {
  claim read_digits(house.with_commas()) == some(house)

  commas_are_in_threes(house)
  decimal_without_commas(house)
}

// A number that's copied from a door, a sign or a route's list of letters leads to its house.
pub proof fn plain_number_reads_back(house: Address) {
  claim read_address(house.with_commas()) == some(house)

  commas_come_out(house)
  number = house.with_commas()
  prove number.replace("\u{a0}", " ") == number
  prove number.trim_chars(space) == number
}

// So does one that's copied from an envelope or a hint, with its "No.".
pub proof fn numbered_reads_back(house: Address) {
  claim read_address(numbered(house)) == some(house)

  commas_come_out(house)
  number = house.with_commas()
  prove number.replace("\u{a0}", " ") == number
  prove numbered(house).bytes.find_bytes("\u{a0}") == some(3)
  plain = numbered(house).replace("\u{a0}", " ").lower_ascii()
  prove plain == "no. {number}"
  prove plain.trim_chars(space) == plain
  prove plain.bytes[3..].trim_start_chars(space) == number.bytes
}
