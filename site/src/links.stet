// The part of the page's address that names a puzzle, as in `?round=11&deal=482913`.
import ./rounds { Round }

pub const deal_count = 1_000_000_000

// The seed that a round's letters are dealt from.
pub type Deal = Int where 0 <= it < deal_count

pub data Link { round: Round, deal: Deal }

pub type Destination = first_screen | puzzle(Link) | nowhere

// Only the rounds that count steps have links.
pub fn to(round: Round, deal: Deal) -> Link? {
  claim (result is not none) == (round.number() is 6 | 7 | 9 | 10 | 11 | 12)
  claim if result is some(link) { link == Link { round, deal } }

  if round.plan() is :search(_, _) { none } else { Link { round, deal } }
}

// Where an address leads, given its two parts.
pub fn read(round: Str?, deal: Str?) -> Destination {
  claim (result == :first_screen) == (round is none and deal is none)

  // Nothing but the very digits that the page would write leads to a puzzle.
  claim if result is :puzzle(link) {
    round == some("{link.round.number()}")
      and deal == some("{link.deal}")
      and link.round.number() is 6 | 7 | 9 | 10 | 11 | 12
  }

  if round is none and deal is none { return :first_screen }
  if link_from(round, deal) is some(link) { :puzzle(link) } else { :nowhere }
}

fn link_from(round: Str?, deal: Str?) -> Link? {
  number = try read_bare(try round)
  to(try Round.all.get(number - 1), try Deal.of(try read_bare(try deal)))
}

// Reads digits that have no leading zero.
fn read_bare(text: Str) -> Int? {
  claim if result is some(number) { text == "{number}" }

  proof one_decimal(text)
  if text.size > 1 and text[0] == '0' { return none }
  text.parse_digits(10)
}

// No link that the page writes is refused, or leads to other letters.
pub proof fn link_reads_back(round: Round, deal: Deal) {
  claim if to(round, deal) is some(link) { read("{round.number()}", "{deal}") == :puzzle(link) }
}
