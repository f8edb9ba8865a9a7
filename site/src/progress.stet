// What the browser keeps: the most stars that each round has earned, and the deals whose shortest
// walk it has shown.
import json { Json }
import storage

import ./links { Link }
import ./rounds { Round }

data Progress { stars: Map<Text, Int> = Map() }
Progress is Json

data Looks { deals: Map<Text, List<Int>> = Map() }
Looks is Json

live saved = storage.slot("longest-street", Progress {})
live looks = storage.slot("longest-street-looks", Looks {})

pub live first_unplayed = Round.all.first_where(round => stars(round) == 0)

pub fn stars(round: Round) -> Int { @saved.value.stars.get(round.name) else 0 }

pub fn record(round: Round, earned: Int) {
  @saved.change(it => it.stars[round.name] = max(earned, it.stars.get(round.name) else 0))
}

pub fn has_looked(link: Link) -> Bool {
  @looks.value.deals.get(link.round.name) is some(deals) and deals.has(link.deal)
}

pub fn record_look(link: Link) {
  if has_looked(link) { return }
  @looks.change(it => it.deals.get_or_insert(link.round.name, []).push(link.deal))
}
