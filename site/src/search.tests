const first_sixteen = District { level: 2, index: 0 }

test "a wrong door counts once, and the right one takes the letter" {
  var search = Search(first_sixteen, [:plain(9), :plain(2)])
  for house in [3, 10, 3] { search.knock(house) }
  expect (search.delivered, search.wrong_doors) == (0, 2)
  expect search.narrowed_to() == District { level: 1, index: 2 }

  for house in [9, 9] { search.knock(house) }
  expect search.visit == some(Visit { house: 9, answer: :thanks })
  expect search.narrowed_to() == first_sixteen

  for house in [2, 7] { search.knock(house) }
  expect search.letter() is none and search.wrong_doors == 2 and search.stars() == 2
}

test "it's no mistake to ask at the door that a smudged letter names" {
  hint = fences.back_fence(1) else panic("No. 1 has a fence")
  var search = Search(first_sixteen, [:smudged(hint)])
  search.knock(1)
  expect search.visit?.answer == some(Answer.next_door) and search.delivered == 0
  search.knock(14)
  expect search.delivered == 1 and search.stars() == 3
}

test "every letter that's dealt is for a different house on the beat" (seed: Int, house: Address) {
  beat = districts.around(house, each(3, 6, 16))
  letters = deal(beat, [:pen_pals, :plain, :smudged], seed).letters
  expect Set.of(letters.map(letter => letter.recipient())).size == 4
  expect letters.all(letter => beat.has(letter.recipient()) and beat.has(letter.written()))
}

test "across the whole city, pen pals are over a billion doors apart" (seed: Int) {
  letters = deal(districts.whole_city, [:pen_pals], seed).letters
  expect fences.back_fence(letters[0].recipient())?.neighbor == some(letters[1].recipient())
  expect city.doors_apart(letters[0].recipient(), letters[1].recipient()) > 1_000_000_000
}
