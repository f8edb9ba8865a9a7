// The parts of the desk that every round has.
import icons { Icon }

import ./game
import ./rounds { Round }

pub view Heading() {
  <header>
    <button class="icon ghost" aria-label="All rounds" on.click={game.leave()}>
      <Icon name={icons.arrow_left}/>
    </button>
    <h1>{game.round.title}</h1>
    <span class="muted">"{game.round.number()} of {Round.all.size}"</span>
  </header>
}

pub view Story() {
  <p class="story">{rounds.story(game.round)}</p>
}

pub view Stars(count: Int) {
  <span class="stars" role="img" aria-label="{count} of 3 stars">
    for star in 0..3 {
      if star < count { <span class="earned">"★"</span> } else { <span>"☆"</span> }
    }
  </span>
}

// The key that made the last delivery may still be down when a button here takes the focus, and
// the browser would take its repeats for a press of that button.
pub view Result(stars: Int?, children: view()) {
  <section
    class="result"
    role="status"
    on.keydown={if event.repeat and event.key is "Enter" | " " { event.prevent_default() }}
  >
    <h2>
      "All delivered"
      if stars is some(count) { <Stars count={count}/> }
    </h2>
    <p>children()</p>
    <div class="row">
      if game.round.next() is some(next) {
        <button class="primary" autofocus on.click={game.start(next)}>"Next round"</button>
      } else {
        <button class="primary" autofocus on.click={game.leave()}>"Hang up your bag"</button>
      }
      <button on.click={game.start(game.round)}>"New letters"</button>
    </div>
    if game.link is not none {
      <small>"Send this page's address to give a friend the same letters."</small>
    }
  </section>
}
