// What a move would cost. The player asks by pointing at its marker, by reaching it with Tab, or by
// holding a finger on it.
import ./markers { Marker }
import ./walk { Leg, Walk, in_steps }

pub data Forecast { marker: Marker, leg: Leg }

var asked_about: Marker? = none

// Tab may pan markers to and fro under a mouse, so its forecast stays until the mouse itself moves.
var is_mouse_ignored = false

// Lifting a finger that has asked makes no move, even if its marker had no forecast.
pub var is_finger_asking = false

// There's none for a marker that would make no move, such as a letter that's been delivered.
pub fn of(route: Walk) -> Forecast? {
  marker = try @asked_about
  if not route.allows(marker.move()) { return none }
  Forecast { marker, leg: route.leg_for(marker.move()) }
}

pub fn clear() { @asked_about = none }

// A finger counts as far from a marker as a tap does, so the map reports it, and not the marker.
pub fn ask_by_finger(marker: Marker?) {
  @asked_about = marker
  @is_finger_asking = marker is not none
}

fn ask_by_tab(marker: Marker?) {
  @asked_about = marker
  @is_mouse_ignored = marker is not none
}

fn ask_by_mouse(marker: Marker?) {
  if not @is_mouse_ignored { @asked_about = marker }
}

// Asks about a marker while the mouse or the focus is on its drawing.
pub view Asker(marker: Marker, children: view(), ...g) {
  <g
    on.pointerenter={if not event.touch { ask_by_mouse(marker) }}
    on.pointerleave={if not event.touch { ask_by_mouse(none) }}
    on.pointermove={
      if not event.touch and @is_mouse_ignored {
        @is_mouse_ignored = false
        ask_by_mouse(marker)
      }
    }
    on.focus={ask_by_tab(marker)}
    on.blur={ask_by_tab(none)}
    ...
  >
    children()
  </g>
}

pub view Cost(route: Walk) {
  Forecast { marker, leg } = of(route) else return

  <p class="forecast">"{marker.label()}: " <b>{in_steps(leg.steps())}</b></p>
}
