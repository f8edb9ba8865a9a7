// What a route round draws on the map: the trail, the footpaths, the letters and the carrier.
import ./camera { Point }
import ./city { Address }
import ./districts
import ./drawing
import ./errands { house_place, place_of }
import ./fences { Footpath }
import ./game
import ./residents { numbered }
import ./scenery
import ./signs { Signs }
import ./survey
import ./viewport
import ./walk { Errand, Leg, Move, Walk }

// In pixels. A marker suits the size of the map from high up, and grows with the houses close by.
live marker_width =
  max(viewport.scale * 0.7, max(min(viewport.frame.width, viewport.frame.height) / 21.0, 26.0))

// How far a marker's corners are from its middle, once it has grown under the pointer.
live marker_reach = 0.8 * @marker_width

pub fn tap(errand: Errand, pixel: Point) {
  if marker_at(errand, pixel) is some(move) { game.go(move) }
}

pub fn hold(errand: Errand, pixel: Point) { game.hold(marker_at(errand, pixel)) }

fn marker_at(errand: Errand, pixel: Point) -> Move? {
  distances =
    errand.moves().map(move => (move, viewport.pixel_of(place_of(errand, move)).distance_to(pixel)))
  (nearest, distance) = try distances.min_by(pair => pair.1)
  if distance <= max(@marker_reach, @marker_width / 2.0 + 15.0) { nearest } else { none }
}

pub fn describe(errand: Errand, move: Move) -> Text {
  match move {
    :to_letter(at) => "Letter for {numbered(errand.letters[at])}"
    :over_path(at) =>
      "Footpath between {numbered(errand.paths[at].low)} and {numbered(errand.paths[at].high)}"
    else => panic("it has no marker")
  }
}

// The legs as far as the carrier has got, while the last one is still being walked.
fn walked(legs: [Leg], part: F64) -> List<Leg> {
  last = legs.last() else return legs
  if part >= 1.0 { return legs }
  reached: Address = last.from + (F64(last.gate - last.from) * part).to_int_clamped()
  legs[..legs.size - 1] + [Leg { from: last.from, gate: reached, to: reached }]
}

pub view Marks(route: Walk) {
  live legs = game.answer?.legs else walked(route.legs, game.stride)

  errand = route.errand

  <Trail legs={@legs} kind={if game.answer is none { "walked" } else { "answer" }}/>
  if game.considered is some(move) and route.allows(move) {
    <Trail legs={[route.leg_for(move)]} kind="preview"/>
  }
  for position, move in errand.moves() key position {
    <Marker errand={errand} move={move}>
      match move {
        :to_letter(at) => <LetterPin
          number={at + 1}
          is_delivered={@legs.any(leg => leg.passes(errand.letters[at]))}
        />
        :over_path(at) => <Gate path={errand.paths[at]} legs={@legs}/>
        else => {}
      }
    </Marker>
  }
  <Carrier house={@legs.last()?.to else errand.start}/>

  // The numbers go on top, since a footpath would hide the one that's north of it.
  if viewport.is_at_doors { <g class="numbers"><Signs/></g> }
}

view Trail(legs: [Leg], kind: Literal) {
  live detail = survey.street_detail(viewport.eye)
  live patch = survey.patch(viewport.eye, viewport.frame, @detail.level)
  live cells = @patch.cells()
  live path = legs.map(leg => drawing.stretch(@cells, leg.from, leg.gate, @detail.blend)).join("")

  <path class="trail {kind}" d={@path} transform={scenery.placement(@patch)}/>
}

// Markers are drawn 40 units wide.
fn standing_at(place: Point) -> Text {
  pixel = viewport.pixel_of(place)
  "translate({pixel.x.to_fixed(1)} {pixel.y.to_fixed(1)}) scale({@marker_width / 40.0})"
}

// Only the keyboard gives a marker the focus. A finger would do so after its move had been made,
// and so bring up a forecast of the way back.
view Marker(errand: Errand, move: Move, children: view()) {
  <g
    class="marker"
    transform={standing_at(place_of(errand, move))}
    role="button"
    tabindex="0"
    aria-label={describe(errand, move)}
    on.pointerenter={if not event.touch { game.consider(move) }}
    on.pointerleave={if not event.touch { game.consider(none) }}
    on.mousedown.prevent={Window.focus("map")}
    on.focus={
      game.consider(move)
      viewport.bring_into_view(place_of(errand, move), 0.7 * @marker_width)
    }
    on.blur={game.consider(none)}
    on.keydown={
      if event.key is "Enter" | " " {
        event.stop_propagation()
        event.prevent_default()
        if not event.repeat { game.go(move) }
      }
    }
  >
    children()
  </g>
}

view LetterPin(number: Int, is_delivered: Bool) {
  <g class="pin" class.delivered={is_delivered}>
    <rect x="-20" y="-15" width="40" height="30" rx="4"/>
    <path d="M-17-12l17 8 17-8"/>
    <text y="11">
      if is_delivered { "✓" } else { "{number}" }
    </text>
  </g>
}

// A little bridge of planks, which lies across its hedge.
view Gate(path: Footpath, legs: [Leg]) {
  is_upright = house_place(path.low).x == house_place(path.high).x
  is_used =
    legs.any(leg => min(leg.gate, leg.to) == path.low and max(leg.gate, leg.to) == path.high)

  <g class="gate" class.used={is_used} transform="rotate({if is_upright { 90 } else { 0 }})">
    <circle r="19"/>
    <rect x="-19" y="-8" width="38" height="16" rx="2"/>
    <path d="M-11-8v16m7.3-16v16m7.3-16v16m7.3-16v16M-21-9h42m-42 18h42"/>
  </g>
}

// The carrier stands on the street as it's drawn, which shows what side of a footpath they're on.
view Carrier(house: Address) {
  bend = districts.around(house, survey.street_detail(viewport.eye).nearest())

  <g class="carrier" transform={standing_at(camera.showing(bend.square()).middle())}>
    <circle class="halo" r="18"/>
    <circle class="face" cy="3" r="9"/>
    <path class="cap" d="M-9 0l-2-8q11-7 22 0l-2 5 6 3z"/>
    <path class="smile" d="M-3 3v1m6-1v1m-6 3q3 3 6 0"/>
  </g>
}
