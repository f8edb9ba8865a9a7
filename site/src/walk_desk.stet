// The parts of the desk that route rounds and rounds with keys share. A part that `is_tight` takes
// less room on a phone.
import ./attempt { Attempt }
import ./game
import ./planner
import ./residents { name_at }
import ./round_parts { Result }
import ./walk { Walk, in_steps }

pub view Scores(attempt: Attempt, is_tight: Bool = false) {
  <dl class="scores" class.tight={is_tight}>
    <div><dt>"Your steps"</dt><dd class="yours">{attempt.route.steps().with_commas()}</dd></div>
    <div><dt>"Fewest possible"</dt><dd class="fewest">{attempt.fewest().with_commas()}</dd></div>
  </dl>
}

// Its children are any buttons that make a move. The handlers hear what has just been done.
pub view Buttons(route: Walk, children: view(), is_tight: Bool = false, on.take_back, on.look) {
  fn toggle_shortest() {
    if game.shortest is not none { return game.hide_shortest() }
    game.show_shortest()
    on.look()
  }

  fn undo() {
    game.undo()
    on.take_back()
  }

  fn start_over() {
    game.start_over()
    on.take_back()
  }

  <div class="row" class.tight={is_tight}>
    if route.is_done() {
      <button aria-describedby="price" on.click={toggle_shortest()}>
        if game.shortest is none { "Show the shortest" } else { "Show mine" }
      </button>
    } else {
      children()
      <button disabled={route.legs.is_empty()} on.click={undo()}>"Undo"</button>
    }
    <button disabled={route.legs.is_empty()} on.click={start_over()}>"Start over"</button>
  </div>
}

pub view PracticeNote(attempt: Attempt, is_tight: Bool = false) {
  if attempt.is_practice {
    <p class="practice" class.tight={is_tight} role="status">
      "This walk is practice, since you've seen the shortest."
    </p>
  }
}

pub view Outcome(attempt: Attempt) {
  live by_street = planner.steps_by_street_alone(attempt.route.errand)

  extra = attempt.route.steps() - attempt.fewest()

  <Result stars={attempt.stars()}>
    if extra == 0 {
      "Nobody could do it in fewer. "
    } else {
      "You could have saved {in_steps(extra)}. "
    }
    "By the street alone, it takes {in_steps(@by_street)}."
    if attempt.is_practice {
      " That was practice, so it earns no stars. “New letters” gives a round that counts."
    }
  </Result>
  <p id="price" class="price">
    "Once you've seen the shortest, later walks with these letters earn no stars."
  </p>
}

pub view Bag(route: Walk, is_tight: Bool = false) {
  <ol class="bag" class.tight={is_tight}>
    for at, house in route.errand.letters key at {
      <li class.delivered={route.has_served(house)}>
        <span class="tag">
          if route.has_served(house) { "✓" } else { "{at + 1}" }
        </span>
        <span>{name_at(house)}</span>
        <b>{house.with_commas()}</b>
      </li>
    }
  </ol>
}
