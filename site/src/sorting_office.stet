// Where the rounds with keys get their start and their letters. It's a port so that a test of the
// page can choose them. It can't return a whole Errand, since only fences.stet may make a Footpath.
import ./errands { Mailbag }
import ./keys { Keys }

pub port SortingOffice {
  deal(keys: Keys, letters: Size, seed: Int) -> Mailbag
}

pub data ByChance {}

pub ByChance is SortingOffice {
  fn deal(self, keys: Keys, letters: Size, seed: Int) -> Mailbag {
    errands.deal_with_keys(keys, letters, seed)
  }
}
