// The most stars that each round has earned, which the browser keeps.
import json { Json }
import storage

import ./rounds { Round }

data Progress { stars: Map<Text, Int> = Map() }
Progress is Json

live saved = storage.slot("longest-street", Progress {})

pub live first_unplayed = Round.all.first_where(round => stars(round) == 0)

pub fn stars(round: Round) -> Int { @saved.value.stars.get(round.name) else 0 }

pub fn record(round: Round, earned: Int) {
  @saved.change(it => it.stars[round.name] = max(earned, it.stars.get(round.name) else 0))
}
