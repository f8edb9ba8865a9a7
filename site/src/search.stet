// A round in which the player finds one address after another, and knocks.
import random { Rng }

import ./city { Address }
import ./districts { District, Quarter }
import ./fences { Hint }
import ./hilbert { Plot }

// A smudged letter says only whose back fence its house is over.
pub type Letter = plain(Address) | smudged(Hint)

pub fn Letter.recipient(self) -> Address {
  claim if self is :plain(house) { result == house }
  claim if self is :smudged(hint) { city.is_beside(@written(), hint.side, result) }

  match self {
    :plain(house) => house
    :smudged(hint) => hint.neighbor
  }
}

// The number that can be read on the envelope.
pub fn Letter.written(self) -> Address {
  claim self == :plain(result) or self is :smudged(hint) and hint.house == result

  match self {
    :plain(house) => house
    :smudged(hint) => hint.house
  }
}

pub type Answer = thanks | next_door | wrong_door
pub data Visit { house: Address, answer: Answer }

pub type Search {
  pub readonly beat: District,
  pub readonly letters: List<Letter>,
  pub readonly delivered: Int = 0,
  pub readonly wrong_doors: Int = 0,
  // The door that took the last letter, and those that have been tried since.
  pub readonly tried: List<Address> = [],
  pub readonly visit: Visit? = none,
}
  claim 0 <= @delivered <= @letters.size
  claim @wrong_doors >= 0

pub fn Search.new(beat: District, take letters: List<Letter>) -> Search {
  claim result.beat == beat and result.letters == old letters
  claim result.delivered == 0 and result.wrong_doors == 0 and result.tried.is_empty()

  Search { beat, letters }
}

// The letter in hand, or none once the bag is empty.
pub fn Search.letter(self) -> Letter? { @letters.get(@delivered) }

pub fn Search.knock(edit self, house: Address) {
  spec in_hand = old @letters.get(@delivered)
  spec is_right = in_hand is some(held) and held.recipient() == house
  spec is_wrong = in_hand is some(held) and held.recipient() != house and held.written() != house
  claim @delivered == old @delivered + (if is_right { 1 } else { 0 })
  claim @wrong_doors
    == old @wrong_doors + (if is_wrong and not old @tried.has(house) { 1 } else { 0 })
  claim @beat == old @beat and @letters == old @letters
  claim if in_hand is not none {
    every door: Address {
      @tried.has(door) == (door == house or not is_right and (old @tried).has(door))
    }
  }

  // It's the door that was knocked at that answers, and so gives the hint.
  claim if in_hand is not none { @visit?.house == some(house) }
  claim if is_right { @visit?.answer == some(Answer.thanks) }

  // Whoever is at the door already says nothing new. Anyone else says that the letter is for their
  // neighbor only if it is.
  spec is_again = (old @visit)?.house == some(house)
  claim if in_hand is none or is_again and not is_right { @visit == old @visit }
  claim if in_hand is not none and not is_right and not is_again {
    @visit?.answer == some(if is_wrong { Answer.wrong_door } else { Answer.next_door })
  }

  claim if in_hand is some(held) and not is_again and @visit?.answer == some(Answer.next_door) {
    city.touch(house, held.recipient())
  }

  letter = @letter() else return
  if house == letter.recipient() {
    @delivered += 1
    @tried = [house]
    @visit = Visit { house, answer: :thanks }
    return
  }

  // A double click mustn't cut short the resident's thanks.
  if @visit?.house != some(house) {
    @visit = Visit {
      house,
      answer: if house == letter.written() { :next_door } else { :wrong_door },
    }
  }

  if @tried.has(house) { return }
  @tried.push(house)
  if house != letter.written() { @wrong_doors += 1 }
}

// Whether the hint that's showing names the recipient of the letter in hand.
pub fn Search.is_recipient_named(self) -> Bool {
  // Leading the player to a door gives nothing away, since they've just knocked beside it.
  claim if result {
    @visit is some(heard) and @letter() is some(held) and city.touch(heard.house, held.recipient())
  }

  visit = @visit else return false
  letter = @letter() else return false
  fences.back_fence(visit.house)?.neighbor == some(letter.recipient())
}

// The smallest district that the letter's number shares with a door that has been tried.
pub fn Search.narrowed_to(self) -> District {
  claim if @tried.is_empty() { result == @beat }

  // It never leads the player astray, or gives away more than a knock has earned.
  claim if @letter() is some(held) and not @tried.is_empty() {
    result.has(held.written()) and any door in @tried { result.has(door) }
  }

  // Nor does it hold back anything that a knock has earned.
  claim if @letter() is some(held) {
    every door in @tried {
      every level in 0..result.level { not districts.around(door, level).has(held.written()) }
    }
  }

  letter = @letter() else return @beat
  shared = @tried.map(house => districts.around(house, 0).widened_to(letter.written()))
  shared.min_by(district => district.level) else @beat
}

pub fn Search.stars(self) -> Int {
  claim 1 <= result <= 3
  claim (result == 3) == (@wrong_doors == 0)
  claim (result >= 2) == (@wrong_doors <= 3)

  match @wrong_doors {
    0 => 3
    1..=3 => 2
    else => 1
  }
}

// The kinds of mail that a bag is filled from. `pen_pals` is two letters, for houses that share a
// back fence.
pub type Mail = plain | smudged | pen_pals

// A tap off the beat is ignored, so a round with a door out there could never be finished.
spec fn is_on_beat(letter: Letter, beat: District) -> Bool {
  beat.has(letter.written()) and beat.has(letter.recipient())
}

// Whoever is asked about a smudged letter tells of its recipient, and not of another neighbor.
spec fn can_be_asked_for(letter: Letter) -> Bool {
  letter is :plain(_) or fences.back_fence(letter.written())?.neighbor == some(letter.recipient())
}

spec fn leads_to(letter: Letter, door: Address) -> Bool {
  letter.written() == door or letter.recipient() == door
}

// A door that has just taken a letter only repeats its thanks, so no later letter may lead to it.
spec fn never_goes_back(letters: [Letter]) -> Bool {
  every later in 0..letters.size {
    every earlier in 0..later { not leads_to(letters[later], letters[earlier].recipient()) }
  }
}

pub fn deal(beat: District, bag: [Mail], seed: Int) -> Search {
  require beat.level >= 2 and bag.size <= 4
  claim result.beat == beat and result.letters.size >= bag.size
  claim every letter in result.letters { is_on_beat(letter, beat) }
  claim every letter in result.letters { can_be_asked_for(letter) }
  claim never_goes_back(result.letters)

  var rng = random.new(seed), letters = List<Letter>()
  quarters = rng.sample(Quarter.all, 4)
  for position, mail in bag {
    var drawn = draw(mail, beat, quarters[position], edit rng)
    while drawn.any(letter => letters.any(other => share_a_door(letter, other))) {
      drawn = draw(mail, beat, quarters[position], edit rng)
    }

    letters.append(drawn)
  }

  Search(beat, letters)
}

fn share_a_door(a: Letter, b: Letter) -> Bool {
  claim result == (leads_to(a, b.written()) or leads_to(a, b.recipient()))

  [a.written(), a.recipient()].any(door => door == b.written() or door == b.recipient())
}

fn draw(mail: Mail, beat: District, quarter: Quarter, edit rng: Rng) -> List<Letter> {
  claim result.size > 0 and every letter in result { is_on_beat(letter, beat) }
  claim every letter in result { can_be_asked_for(letter) }
  claim never_goes_back(result)
  claim if mail == :pen_pals {
    result is [first, second]
      and fences.back_fence(first.recipient())?.neighbor == some(second.recipient())
  }

  match mail {
    :plain => [:plain(rng.between(beat.part(quarter).first(), beat.part(quarter).last()))]
    :smudged => [:smudged(wide_fence(beat, edit rng))]
    :pen_pals => {
      hint = wide_fence(beat, edit rng)
      [:plain(hint.house), :plain(hint.neighbor)]
    }
  }
}

// A back fence in the beat with at least a quarter of the beat's street between its two sides.
// These are common along the two lines that divide the beat into quarters.
fn wide_fence(beat: District, edit rng: Rng) -> Hint {
  claim beat.has(result.house) and beat.has(result.neighbor)
  claim fences.back_fence(result.house) == some(result)

  square = beat.square()
  loop {
    (along, across) = (rng.below(square.width), square.width / 2 - rng.below(2))
    (x, y) = if rng.chance(0.5) { (along, across) } else { (across, along) }
    house =
      city.house_at(Plot { x: square.x + x, y: square.y + y }) else panic("a beat is in the city")
    proof districts.signs_are_true(beat, house)
    hint = fences.back_fence(house) else continue
    if beat.has(hint.neighbor) and hint.gap() >= hilbert.length(beat.level - 1) { return hint }
  }
}
