// The part of the page's address that names a puzzle, as in `?round=11&deal=482913`.
import ./rounds { Round }

pub const deal_count = 1_000_000_000

// The seed that a round's letters are dealt from.
pub type Deal = Int where 0 <= it < deal_count

pub data Link { round: Round, deal: Deal }

pub type Destination = first_screen | puzzle(Link) | nowhere

// Only the rounds that count steps have links.
pub fn to(round: Round, deal: Deal) -> Link? {
  if round.plan() is :search(_, _) { none } else { Link { round, deal } }
}

// Where an address leads, given its two parts.
pub fn read(round: Str?, deal: Str?) -> Destination {
  if round is none and deal is none { return :first_screen }
  if link_from(round, deal) is some(link) { :puzzle(link) } else { :nowhere }
}

fn link_from(round: Str?, deal: Str?) -> Link? {
  number = try read_bare(try round)
  to(try Round.all.get(number - 1), try Deal.of(try read_bare(try deal)))
}

// Reads digits that have no leading zero.
fn read_bare(text: Str) -> Int? {
  if text.size > 1 and text[0] == '0' { return none }
  text.parse_digits(10)
}
