// What a round with keys adds to the desk.
import icons { Icon }

import ./doorstep { Doorstep }
import ./fences { far_apart }
import ./game
import ./walk { Walk }

pub view FenceButton(route: Walk) {
  fn cross() {
    game.go(:over_fence)

    // A button that's now disabled would be left with the focus, and the keys would do nothing.
    if game.play is :walking(now)
        and not now.route.is_done()
        and not now.route.allows(:over_fence) {
      Window.focus("map")
    }
  }

  <button
    class="primary"
    aria-describedby="fence-note"
    disabled={not route.allows(:over_fence)}
    on.click={cross()}
  >
    "Over the fence"
  </button>
}

pub view KeysLeft(route: Walk) {
  <p class="keys" role="status">
    <b><Icon name={icons.key_round}/>"{route.keys_left().with_noun("key", "keys")} left"</b>
    <span id="fence-note">{fence_note(route)}</span>
  </p>
}

fn fence_note(route: Walk) -> Text {
  match route.crossing() {
    :by(path) if route.paths().has(path) => "This footpath is open already."
    :by(_) => "This fence takes a key."
    :refused(:no_neighbor) => "There's no neighbor to go to."
    :refused(:outside) => "That neighbor is outside the round."
    :refused(:too_near) => "That neighbor is under {far_apart} doors away."
    :refused(:no_key) => "You have no key for this fence."
  }
}

// The resident of the house where the player stands.
pub view Resident(route: Walk) {
  house = route.position()
  has_just_had_letter =
    route.errand.letters.has(house) and route.legs.count(leg => leg.to == house) == 1

  <div aria-live="polite">
    <Doorstep house={house} remark={if has_just_had_letter { "For me? Thank you!" } else { "" }}/>
  </div>
}
