// The desk during a route round.
import ./attempt { Attempt }
import ./forecast
import ./game
import ./key_desk { FenceButton, KeysLeft, Resident }
import ./planner
import ./residents { name_at, numbered }
import ./round_parts { Result, Story }
import ./walk { Walk, in_steps }

pub view Panel(attempt: Attempt) {
  route = attempt.route

  <dl class="scores" class.tight={game.has_keys}>
    <div><dt>"Your steps"</dt><dd class="yours">{route.steps().with_commas()}</dd></div>
    <div><dt>"Fewest possible"</dt><dd class="fewest">{attempt.fewest().with_commas()}</dd></div>
  </dl>
  if route.is_done() {
    <Outcome attempt={attempt}/>
    <p id="price" class="price">
      "Once you've seen the shortest, later walks with these letters earn no stars."
    </p>
  } else if game.has_keys {
    <Bag route={route}/>
  }
  <div class="row" class.tight={game.has_keys}>
    if route.is_done() {
      <button aria-describedby="price" on.click={game.toggle_answer()}>
        if game.answer is none { "Show the shortest" } else { "Show mine" }
      </button>
    } else {
      if game.has_keys { <FenceButton route={route}/> }
      <button disabled={route.legs.is_empty()} on.click={game.undo()}>"Undo"</button>
    }
    <button disabled={route.legs.is_empty()} on.click={game.start_over()}>"Start over"</button>
  </div>
  if game.has_keys {
    if not route.is_done() { <KeysLeft route={route}/> }
    <Resident route={route}/>
  }
  if route.is_done() { return }
  if attempt.is_practice {
    <p class="practice" class.tight={game.has_keys} role="status">
      "This walk is practice, since you've seen the shortest."
    </p>
  }
  <Story/>
  if not game.has_keys {
    <p class="position" role="status">"You're at " <b>{numbered(route.position())}</b></p>
    <Bag route={route}/>
  }
  <forecast.Cost route={route}/>
}

view Outcome(attempt: Attempt) {
  live by_street = planner.steps_by_street_alone(attempt.route.errand)

  extra = attempt.route.steps() - attempt.fewest()

  <Result stars={attempt.stars()}>
    if extra == 0 {
      "Nobody could do it in fewer. "
    } else {
      "You could have saved {in_steps(extra)}. "
    }
    "By the street alone, it takes {in_steps(@by_street)}."
    if attempt.is_practice {
      " That was practice, so it earns no stars. “New letters” gives a round that counts."
    }
  </Result>
}

view Bag(route: Walk) {
  <ol class="bag" class.tight={game.has_keys}>
    for at, house in route.errand.letters key at {
      <li class.delivered={route.has_served(house)}>
        <span class="tag">
          if route.has_served(house) { "✓" } else { "{at + 1}" }
        </span>
        <span>{name_at(house)}</span>
        <b>{house.with_commas()}</b>
      </li>
    }
  </ol>
}
