// A round in which the player finds one address after another, and knocks.
import random { Rng }

import ./city { Address }
import ./districts { District, Quarter }
import ./fences { Hint }
import ./hilbert { Plot }

// A smudged letter says only whose back fence its house is over.
pub type Letter = plain(Address) | smudged(Hint)

pub fn Letter.recipient(self) -> Address {
  match self {
    :plain(house) => house
    :smudged(hint) => hint.neighbor
  }
}

// The number that can be read on the envelope.
pub fn Letter.written(self) -> Address {
  match self {
    :plain(house) => house
    :smudged(hint) => hint.house
  }
}

pub type Answer = thanks | next_door | wrong_door
pub data Visit { house: Address, answer: Answer }

pub type Search {
  pub readonly beat: District,
  pub readonly letters: List<Letter>,
  pub readonly delivered: Int = 0,
  pub readonly wrong_doors: Int = 0,
  // The door that took the last letter, and those that have been tried since.
  pub readonly tried: List<Address> = [],
  pub readonly visit: Visit? = none,
}
  claim 0 <= @delivered <= @letters.size

pub fn Search.new(beat: District, take letters: List<Letter>) -> Search { Search { beat, letters } }

// The letter in hand, or none once the bag is empty.
pub fn Search.letter(self) -> Letter? { @letters.get(@delivered) }

pub fn Search.knock(edit self, house: Address) {
  spec is_right = old @letter() is some(held) and held.recipient() == house
  spec is_wrong =
    old @letter() is some(held) and held.recipient() != house and held.written() != house
  claim @delivered == old @delivered + (if is_right { 1 } else { 0 })
  claim @wrong_doors
    == old @wrong_doors + (if is_wrong and not old @tried.has(house) { 1 } else { 0 })

  letter = @letter() else return
  if house == letter.recipient() {
    @delivered += 1
    @tried = [house]
    @visit = Visit { house, answer: :thanks }
    return
  }

  // A double click mustn't cut short the resident's thanks.
  if @visit?.house != some(house) {
    @visit = Visit {
      house,
      answer: if house == letter.written() { :next_door } else { :wrong_door },
    }
  }

  if @tried.has(house) { return }
  @tried.push(house)
  if house != letter.written() { @wrong_doors += 1 }
}

// The smallest district that the letter's number shares with a door that has been tried.
pub fn Search.narrowed_to(self) -> District {
  letter = @letter() else return @beat
  shared = @tried.map(house => districts.around(house, 0).widened_to(letter.written()))
  shared.min_by(district => district.level) else @beat
}

pub fn Search.stars(self) -> Int {
  match @wrong_doors {
    0 => 3
    1..=3 => 2
    else => 1
  }
}

// The kinds of mail that a bag is filled from. `pen_pals` is two letters, for houses that share a
// back fence.
pub type Mail = plain | smudged | pen_pals

pub fn deal(beat: District, bag: [Mail], seed: Int) -> Search {
  require beat.level >= 2 and bag.size <= 4

  var rng = random.new(seed), letters = List<Letter>()
  quarters = rng.sample(Quarter.all, 4)
  for position, mail in bag {
    var drawn = draw(mail, beat, quarters[position], edit rng)
    while drawn.any(letter => letters.any(other => share_a_door(letter, other))) {
      drawn = draw(mail, beat, quarters[position], edit rng)
    }

    letters.append(drawn)
  }

  Search(beat, letters)
}

fn share_a_door(a: Letter, b: Letter) -> Bool {
  [a.written(), a.recipient()].any(door => door == b.written() or door == b.recipient())
}

fn draw(mail: Mail, beat: District, quarter: Quarter, edit rng: Rng) -> List<Letter> {
  match mail {
    :plain => [:plain(rng.between(beat.part(quarter).first(), beat.part(quarter).last()))]
    :smudged => [:smudged(wide_fence(beat, edit rng))]
    :pen_pals => {
      hint = wide_fence(beat, edit rng)
      [:plain(hint.house), :plain(hint.neighbor)]
    }
  }
}

// A back fence in the beat with at least a quarter of the beat's street between its two sides.
// These are common along the two lines that divide the beat into quarters.
fn wide_fence(beat: District, edit rng: Rng) -> Hint {
  square = beat.square()
  loop {
    (along, across) = (rng.below(square.width), square.width / 2 - rng.below(2))
    (x, y) = if rng.chance(0.5) { (along, across) } else { (across, along) }
    house =
      city.house_at(Plot { x: square.x + x, y: square.y + y }) else panic("a beat is in the city")
    hint = fences.back_fence(house) else continue
    if beat.has(hint.neighbor) and hint.gap() >= hilbert.length(beat.level - 1) { return hint }
  }
}
