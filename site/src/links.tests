import crc

import ./errands
import ./planner

expect read(none, none) == :first_screen
expect read("6", "0") == :puzzle(Link { round: :garden_gates, deal: 0 })
expect read("12", "999999999") == :puzzle(Link { round: :keys_to_the_city, deal: 999_999_999 })
expect read("11", none) == :nowhere and read(none, "5") == :nowhere

test "just the six rounds that count steps have links" {
  number = each(-1..15)
  expect (read("{number}", "5") != :nowhere) == [6, 7, 9, 10, 11, 12].has(number)
}

test "a number that isn't in bare digits, or is too large, leads nowhere" {
  odd = each(
    "",
    " ",
    "00",
    "06",
    "007",
    "-1",
    "-0",
    "+6",
    " 6",
    "6 ",
    "6.0",
    "1e1",
    "0x6",
    "1,000",
    "1_0",
    "six",
    "６",
    "1000000000",
    "4294967302",
    "18446744073709551622",
  )

  expect read(odd, "5") == :nowhere and read("11", odd) == :nowhere
}

// A checksum of the start, the letters, the footpaths and the fewest steps of twenty deals.
fn fingerprint(round: Round) -> u32 {
  var sum: u32 = 0
  for deal in 0..deal_count by 52_631_578 {
    errand = match round.plan() {
      :route(square, letters, paths) => errands.deal(square, letters, paths, deal)
      :with_keys(keys, letters) => errands.deal_with_keys(keys, letters, deal).errand(keys)
      :search(_, _) => panic("it has no link")
    }

    houses = [errand.start] + errand.letters + errand.paths.flat_map(path => [path.low, path.high])
    for house in houses { sum = crc.crc32(sum, "{house} ") }
    sum = crc.crc32(sum, "{planner.shortest(errand).steps()}\n")
  }

  sum
}

// People keep links. If this fails, a change to the dealing, the planner or Stet's random numbers
// has given them other puzzles, so mend that and leave these numbers alone.
test "links lead to the puzzles that they always have" {
  set_time_limit(120s)
  (round, first_dealt) = each(
    (Round.garden_gates, 3_105_143_454),
    (Round.long_way_round, 2_400_142_285),
    (Round.four_corners, 1_492_324_376),
    (Round.postmaster, 1_023_660_465),
    (Round.ask_your_way, 293_942_573),
    (Round.keys_to_the_city, 1_575_474_737),
  )

  expect fingerprint(round) == first_dealt
}
