// A round with keys, in which the player finds the doors and opens their own footpaths.
import icons { Icon }

import ./attempt { Attempt }
import ./camera { Point }
import ./city
import ./desk
import ./doorstep { DoorMark, Doorstep }
import ./fences { far_apart }
import ./forecast
import ./game
import ./markers { Marker, house_place }
import ./round_parts { Story }
import ./signs { Signs }
import ./viewport
import ./walk { Move, Walk }
import ./walk_desk { Bag, Buttons, Outcome, PracticeNote, Scores }
import ./walk_marks { LetterPin, WalkMarks, standing_at }

// In pixels. Where doors are knocked at, a marker leaves room to tap those on either side.
live marker_width = if viewport.is_at_doors {
  viewport.scale * 0.45
} else {
  walk_marks.usual_width
}

// Every move ends at a door, so the map follows it, and the desk shows what the resident says.
fn go(move: Move) {
  leg = game.go(move) else return
  viewport.reveal_door(leg.to)
  desk.scroll_to_top()
}

pub fn tap(route: Walk, pixel: Point) {
  if marker_at(route, pixel) is some(marker) { return go(marker.move()) }
  house = viewport.house_under(pixel) else return
  if not game.round.square().has(city.plot_of(house)) { return }
  if viewport.is_at_doors { go(:to_door(house)) } else { viewport.dive_toward(house) }
}

pub fn marker_at(route: Walk, pixel: Point) -> Marker? {
  if route.is_done() or signs.is_on_door_number(pixel) { return none }

  // A tap beside a footpath goes to the house there, so the marker ends at its circle.
  reach = walk_marks.grown_gate_radius(@marker_width)
  in_reach = walk_marks.near(pixel, markers.for_paths(route.paths()), reach)

  // A player's own footpaths may overlap, and then it's the one that was forecast.
  if forecast.of(route) is some(shown) and in_reach.has(shown.marker) { return shown.marker }
  in_reach.first()
}

// Only footpaths have markers, and the shortest is shown with its own.
pub view Marks(route: Walk) {
  <WalkMarks
    class="with-keys"
    route={route}
    marked={markers.for_paths((game.shortest else route).paths())}
    width={@marker_width}
    on.choose={go(value)}
    // A player who pans from a marker is aiming at a door, so Enter should now knock there.
    on.keydown={if event.key.starts_with("Arrow") { Window.focus("map") }}
  >
    <Bearings route={route}/>
  </WalkMarks>
}

// What a player who has to find the doors goes by. The signs would hide some of the shortest.
view Bearings(route: Walk) {
  if game.shortest is none {
    <DoorMark house={route.position()}>
      if not viewport.is_at_doors { <Signs/> }
    </DoorMark>
  }
  for at, house in route.errand.letters key at {
    if not route.has_served(house) { continue }
    <g transform={standing_at(house_place(house), @marker_width)}>
      <LetterPin number={at + 1} is_delivered={true}/>
    </g>
  }
}

// On a phone, everything down to the resident's hint has to fit without scrolling.
pub view Panel(attempt: Attempt) {
  route = attempt.route
  is_done = route.is_done()

  <Scores attempt={attempt} is_tight/>
  if is_done { <Outcome attempt={attempt}/> } else { <Bag route={route} is_tight/> }
  <Buttons
    route={route}
    is_tight
    on.take_back={desk.scroll_to_top()}
    // The walk ended down among the doors, where little of the shortest would show.
    on.look={viewport.fly_to(game.round.square())}
  >
    <FenceButton route={route}/>
  </Buttons>
  if not is_done { <KeysLeft route={route}/> }
  <Resident route={route}/>
  if is_done { return }
  <PracticeNote attempt={attempt} is_tight/>
  <Story/>
  <forecast.Cost route={route}/>
}

view FenceButton(route: Walk) {
  fn cross() {
    go(:over_fence)

    // A button that's now disabled would be left with the focus, and the keys would do nothing.
    if game.play is :with_keys(now)
        and not now.route.is_done()
        and not now.route.allows(:over_fence) {
      Window.focus("map")
    }
  }

  <button
    class="primary"
    aria-describedby="fence-note"
    disabled={not route.allows(:over_fence)}
    on.click={cross()}
  >
    "Over the fence"
  </button>
}

view KeysLeft(route: Walk) {
  <p class="keys" role="status">
    <b><Icon name={icons.key_round}/>"{route.keys_left().with_noun("key", "keys")} left"</b>
    <span id="fence-note">{fence_note(route)}</span>
  </p>
}

fn fence_note(route: Walk) -> Text {
  match route.crossing() {
    :by(path) if route.paths().has(path) => "This footpath is open already."
    :by(_) => "This fence takes a key."
    :refused(:no_neighbor) => "There's no neighbor to go to."
    :refused(:outside) => "That neighbor is outside the round."
    :refused(:too_near) => "That neighbor is under {far_apart} doors away."
    :refused(:no_key) => "You have no key for this fence."
  }
}

// The resident of the house where the player stands.
view Resident(route: Walk) {
  house = route.position()
  has_just_had_letter =
    route.errand.letters.has(house) and route.legs.count(leg => leg.to == house) == 1

  <div aria-live="polite">
    <Doorstep house={house} remark={if has_just_had_letter { "For me? Thank you!" } else { "" }}/>
  </div>
}
