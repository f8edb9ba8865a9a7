// What route rounds and rounds with keys both draw on the map: the trail, the markers and the
// carrier.
import ./camera { Point }
import ./city { Address }
import ./districts
import ./drawing
import ./fences { Footpath }
import ./forecast
import ./game
import ./markers { Marker, house_place }
import ./scenery
import ./signs { Signs }
import ./stride
import ./survey
import ./viewport
import ./walk { Leg, Move, Walk }

// Markers are drawn this many units wide, and then scaled to a width in pixels.
const drawn_width = 40.0
const gate_radius = 19.0

// A marker grows by this much under the pointer. The stylesheet gets it as --hover-scale.
const hover_scale = 1.25

// In pixels. A marker suits the size of the map from high up, and grows with the houses close by.
pub live usual_width =
  max(viewport.scale * 0.7, max(min(viewport.frame.width, viewport.frame.height) / 21.0, 26.0))

// The radius in pixels of a footpath's circle, once it has grown under the pointer.
pub fn grown_gate_radius(width: F64) -> F64 { hover_scale * gate_radius / drawn_width * width }

// The markers whose middles are within `reach` of a pixel, with the nearest first.
pub fn near(pixel: Point, among: [Marker], reach: F64) -> List<Marker> {
  among
    .map(marker => (marker, viewport.pixel_of(marker.place()).distance_to(pixel)))
    .filter(pair => pair.1 <= reach)
    .sorted_by(pair => pair.1)
    .map(pair => pair.0)
}

// Its children go over the trail and under the markers, which are `width` pixels wide. It reports a
// marker that's chosen by the keyboard. Taps go to the map.
pub view WalkMarks(
  route: Walk,
  marked: [Marker],
  width: F64,
  children: view(),
  on.choose: Move,
  ...g,
) {
  live legs = game.shortest?.legs else stride.so_far(route.legs)

  <Trail legs={@legs} kind={if game.shortest is none { "walked" } else { "shortest" }}/>
  if forecast.of(route) is some(shown) { <Trail legs={[shown.leg]} kind="preview"/> }
  children()
  <g style.--hover-scale={hover_scale} ...>
    for position, marker in marked key position {
      <MarkerButton marker={marker} width={width} on.choose={on.choose(marker.move())}>
        match marker {
          :letter(at, house) => <LetterPin
            number={at + 1}
            is_delivered={@legs.any(leg => leg.passes(house))}
          />
          :footpath(_, path) => <Gate path={path} legs={@legs}/>
        }
      </MarkerButton>
    }
    <Carrier house={@legs.last()?.to else route.errand.start} width={width}/>

    // The numbers go on top, since a footpath would hide the one that's north of it.
    if viewport.is_at_doors { <g class="numbers"><Signs/></g> }
  </g>
}

view Trail(legs: [Leg], kind: Literal) {
  live detail = survey.street_detail(viewport.eye)
  live patch = survey.patch(viewport.eye, viewport.frame, @detail.level)
  live cells = @patch.cells()
  live path = legs.map(leg => drawing.stretch(@cells, leg.from, leg.gate, @detail.blend)).join("")

  <path class="trail {kind}" d={@path} transform={scenery.placement(@patch)}/>
}

pub fn standing_at(place: Point, width: F64) -> Text {
  pixel = viewport.pixel_of(place)
  "translate({pixel.x.to_fixed(1)} {pixel.y.to_fixed(1)}) scale({width / drawn_width})"
}

// Only the keyboard gives a marker the focus. A finger would do so after its move had been made,
// and so bring up a forecast of the way back.
view MarkerButton(marker: Marker, width: F64, children: view(), on.choose) {
  <forecast.Asker
    marker={marker}
    class="marker"
    transform={standing_at(marker.place(), width)}
    role="button"
    tabindex="0"
    aria-label={marker.label()}
    on.mousedown.prevent={Window.focus("map")}
    // The room is enough for the whole marker, once it has grown.
    on.focus={viewport.bring_into_view(marker.place(), 0.7 * width)}
    on.keydown={
      if event.key is "Enter" | " " {
        event.stop_propagation()
        event.prevent_default()
        if not event.repeat { on.choose() }
      }
    }
  >
    children()
  </forecast.Asker>
}

pub view LetterPin(number: Int, is_delivered: Bool) {
  <g class="pin" class.delivered={is_delivered}>
    <rect x="-20" y="-15" width="40" height="30" rx="4"/>
    <path d="M-17-12l17 8 17-8"/>
    <text y="11">
      if is_delivered { "✓" } else { "{number}" }
    </text>
  </g>
}

// A little bridge of planks, which lies across its hedge.
view Gate(path: Footpath, legs: [Leg]) {
  is_upright = house_place(path.low).x == house_place(path.high).x
  is_used =
    legs.any(leg => min(leg.gate, leg.to) == path.low and max(leg.gate, leg.to) == path.high)

  <g class="gate" class.used={is_used} transform="rotate({if is_upright { 90 } else { 0 }})">
    <circle r={gate_radius}/>
    <rect x="-19" y="-8" width="38" height="16" rx="2"/>
    <path d="M-11-8v16m7.3-16v16m7.3-16v16m7.3-16v16M-21-9h42m-42 18h42"/>
  </g>
}

// The carrier stands on the street as it's drawn, which shows what side of a footpath they're on.
view Carrier(house: Address, width: F64) {
  bend = districts.around(house, survey.street_detail(viewport.eye).nearest())

  <g class="carrier" transform={standing_at(camera.showing(bend.square()).middle(), width)}>
    <circle class="halo" r="18"/>
    <circle class="face" cy="3" r="9"/>
    <path class="cap" d="M-9 0l-2-8q11-7 22 0l-2 5 6 3z"/>
    <path class="smile" d="M-3 3v1m6-1v1m-6 3q3 3 6 0"/>
  </g>
}
