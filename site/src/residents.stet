// Who lives where. Everything about a resident follows from their address, so what a neighbor says
// about them is what you'll find when you knock.
import random

import ./city { Address }
import ./fences

const given_names: List<Text> = [
  "Ada", "Amara", "Basil", "Bea", "Cosmo", "Dara", "Edie", "Emmy", "Farid", "Greta", "Hana", "Hugo",
  "Ines", "Ivo", "Juno", "Kofi", "Lena", "Milo", "Nadia", "Odile", "Otto", "Priya", "Quentin",
  "Rosa", "Sami", "Tove", "Uma", "Vera", "Wen", "Xavier", "Yusuf", "Zora",
]

const family_names: List<Text> = [
  "Abara", "Bellweather", "Cantor", "Dimmock", "Eze", "Fennel", "Gosper", "Haddad", "Ito",
  "Juniper", "Koch", "Larkin", "Moore", "Nakamura", "Okafor", "Peano", "Quill", "Rao", "Santos",
  "Thistle", "Underhill", "Varga", "Wimple", "Yilmaz",
]

const habits: List<Text> = [
  "Their plums drop on my lawn.",
  "They still have my ladder.",
  "We share a cat.",
  "They practice the tuba at dawn.",
  "We pass soup over the hedge.",
  "Their bees adore my lavender.",
  "We've had a game of chess going for years.",
  "I can smell their toast from here.",
  "Their hens lay in my rhubarb.",
  "One day I'll walk round and see their front door.",
]

pub fn name_at(house: Address) -> Text {
  var rng = random.new(house)
  "{given_names[rng.below(given_names.size)]} {family_names[rng.below(family_names.size)]}"
}

// The space is one that a line can't break at.
pub fn numbered(house: Address) -> Text { "No.\u{a0}{house.with_commas()}" }

// What the resident says about who lives over the back fence.
pub fn gossip_at(house: Address) -> Text {
  hint =
    fences.back_fence(house) else return "Nobody lives over my back fence. The city ends there."
  habit = habits[(house + hint.neighbor) / 2 % habits.size]
  "Over my back fence, to the {hint.side.name}, is {name_at(hint.neighbor)} at {numbered(hint.neighbor)}. {habit}"
}

// Reads a number as people write it, with or without commas or spaces.
pub fn read_address(text: Str) -> Address? {
  Address.of(try text.replace(",", "").replace(" ", "").parse_digits(10))
}
