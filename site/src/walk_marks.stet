// What a route round draws on the map: the trail, the footpaths, the letters and the carrier.
import ./camera { Point }
import ./city { Address }
import ./districts
import ./doorstep { DoorMark }
import ./drawing
import ./fences { Footpath }
import ./forecast
import ./game
import ./markers { Marker, house_place }
import ./scenery
import ./signs { Signs }
import ./stride
import ./survey
import ./viewport
import ./walk { Leg, Walk }

// In pixels. A marker suits the size of the map from high up, and grows with the houses close by.
// Where doors are knocked at, it leaves room to tap those on either side.
live marker_width = if game.has_keys and viewport.is_at_doors {
  viewport.scale * 0.45
} else {
  max(viewport.scale * 0.7, max(min(viewport.frame.width, viewport.frame.height) / 21.0, 26.0))
}

// How far from a marker's middle a tap counts. That takes in its corners, once it has grown under
// the pointer. With keys, a tap beside a footpath has its own meaning, so it ends at the circle.
live marker_reach = if game.has_keys {
  1.25 * 19.0 / 40.0 * @marker_width
} else {
  max(0.8 * @marker_width, @marker_width / 2.0 + 15.0)
}

pub fn tap(route: Walk, pixel: Point) {
  if marker_at(route, pixel) is some(marker) { return game.go(marker.move()) }
  ring = route.errand.keys else return
  house = viewport.house_under(pixel) else return
  if not ring.cover(house) { return }
  if viewport.is_at_doors { game.go(:to_door(house)) } else { viewport.dive_toward(house) }
}

fn marked(route: Walk) -> List<Marker> {
  if game.has_keys { markers.for_paths(route.paths()) } else { markers.for_errand(route.errand) }
}

pub fn marker_at(route: Walk, pixel: Point) -> Marker? {
  if route.is_done() or game.has_keys and signs.is_on_door_number(pixel) { return none }
  in_reach = marked(route)
    .map(marker => (marker, viewport.pixel_of(marker.place()).distance_to(pixel)))
    .filter(pair => pair.1 <= @marker_reach)

  // A player's own footpaths may overlap, and then it's the one that was forecast.
  if game.has_keys
      and forecast.of(route) is some(shown)
      and in_reach.any(pair => pair.0 == shown.marker) {
    return shown.marker
  }

  in_reach.min_by(pair => pair.1).map(pair => pair.0)
}

pub view Marks(route: Walk) {
  live legs = game.shortest?.legs else stride.so_far(route.legs)

  <Trail legs={@legs} kind={if game.shortest is none { "walked" } else { "shortest" }}/>
  if forecast.of(route) is some(shown) { <Trail legs={[shown.leg]} kind="preview"/> }
  if game.has_keys { <Bearings route={route}/> }
  <g class.with-keys={game.has_keys}>
    for position, marker in marked(game.shortest else route) key position {
      <MarkerButton marker={marker}>
        match marker {
          :letter(at, house) => <LetterPin
            number={at + 1}
            is_delivered={@legs.any(leg => leg.passes(house))}
          />
          :footpath(_, path) => <Gate path={path} legs={@legs}/>
        }
      </MarkerButton>
    }
    <Carrier house={@legs.last()?.to else route.errand.start}/>

    // The numbers go on top, since a footpath would hide the one that's north of it.
    if viewport.is_at_doors { <g class="numbers"><Signs/></g> }
  </g>
}

// What a player who has to find the doors goes by. The signs would hide some of the shortest.
view Bearings(route: Walk) {
  if game.shortest is none {
    <DoorMark house={route.position()}>
      if not viewport.is_at_doors { <Signs/> }
    </DoorMark>
  }
  for at, house in route.errand.letters key at {
    if not route.has_served(house) { continue }
    <g transform={standing_at(house_place(house))}>
      <LetterPin number={at + 1} is_delivered={true}/>
    </g>
  }
}

view Trail(legs: [Leg], kind: Literal) {
  live detail = survey.street_detail(viewport.eye)
  live patch = survey.patch(viewport.eye, viewport.frame, @detail.level)
  live cells = @patch.cells()
  live path = legs.map(leg => drawing.stretch(@cells, leg.from, leg.gate, @detail.blend)).join("")

  <path class="trail {kind}" d={@path} transform={scenery.placement(@patch)}/>
}

// Markers are drawn 40 units wide.
fn standing_at(place: Point) -> Text {
  pixel = viewport.pixel_of(place)
  "translate({pixel.x.to_fixed(1)} {pixel.y.to_fixed(1)}) scale({@marker_width / 40.0})"
}

// Only the keyboard gives a marker the focus. A finger would do so after its move had been made,
// and so bring up a forecast of the way back.
view MarkerButton(marker: Marker, children: view()) {
  <forecast.Asker
    marker={marker}
    class="marker"
    transform={standing_at(marker.place())}
    role="button"
    tabindex="0"
    aria-label={marker.label()}
    on.mousedown.prevent={Window.focus("map")}
    on.focus={viewport.bring_into_view(marker.place(), 0.7 * @marker_width)}
    on.keydown={
      if event.key is "Enter" | " " {
        event.stop_propagation()
        event.prevent_default()
        if not event.repeat { game.go(marker.move()) }
      } else if game.has_keys and event.key.starts_with("Arrow") {
        // The player is aiming at a door, so Enter should now knock there.
        Window.focus("map")
      }
    }
  >
    children()
  </forecast.Asker>
}

view LetterPin(number: Int, is_delivered: Bool) {
  <g class="pin" class.delivered={is_delivered}>
    <rect x="-20" y="-15" width="40" height="30" rx="4"/>
    <path d="M-17-12l17 8 17-8"/>
    <text y="11">
      if is_delivered { "✓" } else { "{number}" }
    </text>
  </g>
}

// A little bridge of planks, which lies across its hedge.
view Gate(path: Footpath, legs: [Leg]) {
  is_upright = house_place(path.low).x == house_place(path.high).x
  is_used =
    legs.any(leg => min(leg.gate, leg.to) == path.low and max(leg.gate, leg.to) == path.high)

  <g class="gate" class.used={is_used} transform="rotate({if is_upright { 90 } else { 0 }})">
    <circle r="19"/>
    <rect x="-19" y="-8" width="38" height="16" rx="2"/>
    <path d="M-11-8v16m7.3-16v16m7.3-16v16m7.3-16v16M-21-9h42m-42 18h42"/>
  </g>
}

// The carrier stands on the street as it's drawn, which shows what side of a footpath they're on.
view Carrier(house: Address) {
  bend = districts.around(house, survey.street_detail(viewport.eye).nearest())

  <g class="carrier" transform={standing_at(camera.showing(bend.square()).middle())}>
    <circle class="halo" r="18"/>
    <circle class="face" cy="3" r="9"/>
    <path class="cap" d="M-9 0l-2-8q11-7 22 0l-2 5 6 3z"/>
    <path class="smile" d="M-3 3v1m6-1v1m-6 3q3 3 6 0"/>
  </g>
}
