// A round with keys, in which the player finds the doors and opens their own footpaths.
import icons { Icon }

import ./attempt { Attempt }
import ./desk
import ./doorstep { Doorstep }
import ./fences { far_apart }
import ./forecast
import ./game
import ./round_parts { Story }
import ./viewport
import ./walk { Walk }
import ./walk_desk { Bag, Buttons, Outcome, PracticeNote, Scores }

// On a phone, everything down to the resident's hint has to fit without scrolling.
pub view Panel(attempt: Attempt) {
  route = attempt.route
  is_done = route.is_done()

  <Scores attempt={attempt} is_tight/>
  if is_done { <Outcome attempt={attempt}/> } else { <Bag route={route} is_tight/> }
  <Buttons
    route={route}
    is_tight
    on.take_back={desk.scroll_to_top()}
    // The walk ended down among the doors, where little of the shortest would show.
    on.look={viewport.fly_to(game.round.square())}
  >
    <FenceButton route={route}/>
  </Buttons>
  if not is_done { <KeysLeft route={route}/> }
  <Resident route={route}/>
  if is_done { return }
  <PracticeNote attempt={attempt} is_tight/>
  <Story/>
  <forecast.Cost route={route}/>
}

view FenceButton(route: Walk) {
  fn cross() {
    game.go(:over_fence)

    // A button that's now disabled would be left with the focus, and the keys would do nothing.
    if game.play is :walking(now)
        and not now.route.is_done()
        and not now.route.allows(:over_fence) {
      Window.focus("map")
    }
  }

  <button
    class="primary"
    aria-describedby="fence-note"
    disabled={not route.allows(:over_fence)}
    on.click={cross()}
  >
    "Over the fence"
  </button>
}

view KeysLeft(route: Walk) {
  <p class="keys" role="status">
    <b><Icon name={icons.key_round}/>"{route.keys_left().with_noun("key", "keys")} left"</b>
    <span id="fence-note">{fence_note(route)}</span>
  </p>
}

fn fence_note(route: Walk) -> Text {
  match route.crossing() {
    :by(path) if route.paths().has(path) => "This footpath is open already."
    :by(_) => "This fence takes a key."
    :refused(:no_neighbor) => "There's no neighbor to go to."
    :refused(:outside) => "That neighbor is outside the round."
    :refused(:too_near) => "That neighbor is under {far_apart} doors away."
    :refused(:no_key) => "You have no key for this fence."
  }
}

// The resident of the house where the player stands.
view Resident(route: Walk) {
  house = route.position()
  has_just_had_letter =
    route.errand.letters.has(house) and route.legs.count(leg => leg.to == house) == 1

  <div aria-live="polite">
    <Doorstep house={house} remark={if has_just_had_letter { "For me? Thank you!" } else { "" }}/>
  </div>
}
