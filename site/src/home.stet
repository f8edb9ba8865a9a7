// The desk between rounds.
import widgets/tabs

import ./address_bar
import ./city
import ./game
import ./progress
import ./round_parts { Stars }
import ./rounds { Round }
import ./stroll

table Tab | title: Str {
  rounds  | "Your rounds"
  explore | "Explore"
}

pub view Home() {
  live selected = if stroll.is_open { Tab.explore } else { Tab.rounds }

  if address_bar.is_link_broken {
    <p class="alert warning" role="alert">"That link doesn't lead to a round."</p>
  }
  <hgroup>
    <h1>"The Longest Street"</h1>
    <p>
      "This city has one street, folded to pass " <b>"{city.house_count.with_commas()} doors"</b>
      ". Neighbors can be a billion numbers apart, and you carry the mail."
    </p>
  </hgroup>
  if progress.first_unplayed is some(round) {
    <button class="primary" on.click={game.start(round)}>"Start round {round.number()}"</button>
  }
  <tabs.Tabs
    id="home"
    aria-label="Play or explore"
    items={Tab.all}
    selected={@selected}
    on.select={stroll.set_open(value == :explore)}
  >
    view label(tab) { {tab.title} }
  </tabs.Tabs>
  <tabs.Panel id="home" class="panel">
    match @selected {
      :rounds => <RoundList/>
      :explore => <stroll.Panel/>
    }
  </tabs.Panel>
}

view RoundList() {
  <ol class="rounds">
    for round in Round.all {
      <li>
        <button class="plain" on.click={game.start(round)}>
          <span class="ordinal" class.night={round.is_night}>{round.number()}</span>
          <span class="about">
            <strong>{round.title}</strong> <small class="muted">{round.summary}</small>
          </span>
          <Stars count={progress.stars(round)}/>
        </button>
      </li>
    }
  </ol>
}
