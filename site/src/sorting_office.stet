// Where the rounds with keys get their start and their letters. It's a port so that a test of the
// page can choose them.
import ./city { Address }
import ./errands
import ./keys { Keys }

pub data Mailbag { start: Address, letters: List<Address> }

pub port SortingOffice {
  deal(keys: Keys, letters: Size, seed: Int) -> Mailbag
}

pub data ByChance {}

pub ByChance is SortingOffice {
  fn deal(self, keys: Keys, letters: Size, seed: Int) -> Mailbag {
    errand = errands.deal_with_keys(keys, letters, seed)
    Mailbag { start: errand.start, letters: errand.letters }
  }
}
