// The map, with its gestures and keys. Its children are drawn over the city, in pixels.
import extra/gestures
import extra/zoomable/buttons

import ./camera { Point, closest_span, showing }
import ./city
import ./scenery { Scenery }
import ./viewport

// Whether a key has been pressed since a mouse or a finger last was. The browser's :focus-visible
// is only a guess at that, and takes the first focus that the page gives for the keyboard's.
var is_using_keys = false

task follow_input {
  loop {
    await Window.wait_for(["keydown"])
    @is_using_keys = true
    await Window.wait_for(["pointerdown"])
    @is_using_keys = false
  }
}

// A long press is a finger that rests on the map for half a second. If that was put to use, the
// finger's release is reported too. Otherwise it's just a slow tap.
pub view CityMap(
  is_long_press_used: Bool,
  children: view(),
  on.tap: Point,
  on.long_press: Point,
  on.release,
) {
  var pointers = gestures.Pointers.new()
  var taps = gestures.Taps.new()

  fn press(event: PointerEvent) {
    @pointers.press(event)
    if event.touch and @pointers.count() == 1 {
      time_press(Point { x: event.x, y: event.y })
    } else {
      time_press.stop()
    }
  }

  action time_press(pixel: Point) {
    restart if running

    await sleep(500ms)
    await on.long_press(pixel)
  }

  fn slide(event: PointerEvent) {
    motion = @pointers.move(event) else return
    time_press.stop()
    viewport.follow(motion)
  }

  // The first half of a double click may move the map, so the second would land on the wrong house.
  fn lift(event: PointerEvent) {
    if @pointers.lift(event) and not is_long_press_used and not @taps.is_double(event) {
      tap(Point { x: event.x, y: event.y })
    }

    release()
  }

  fn release() {
    time_press.stop()
    if is_long_press_used { on.release() }
  }

  // A tap during a flight can't have been aimed.
  fn tap(pixel: Point) {
    if not viewport.is_flying { on.tap(pixel) }
  }

  fn press_key(event: KeyEvent) {
    if event.key is "Enter" | " " {
      if not event.repeat { tap(viewport.frame.middle()) }
    } else {
      // `gestures` leaves a key to a marker that has the focus, but those have no use for it.
      own = KeyEvent { ..event, target_is_self: true }
      motion = gestures.key(own, viewport.frame.width, viewport.frame.height) else return
      viewport.nudge(motion)
    }

    event.prevent_default()
  }

  <div class="map">
    <svg
      id="map"
      class.using-keys={@is_using_keys}
      tabindex="0"
      role="application"
      aria-label="Map. The arrow keys move, plus and minus zoom, and Enter taps the middle."
      on.pointerdown={if event.button == 0 { press(event) }}
      on.pointermove={slide(event)}
      on.pointerup={lift(event)}
      on.pointercancel={
        @pointers.cancel(event)
        release()
      }
      // A browser's own menu for a long press would cut it short.
      on.contextmenu={if event.touch { event.prevent_default() }}
      on.wheel.prevent={viewport.follow(gestures.wheel(event, always_zooms: true))}
      on.keydown={press_key(event)}
    >
      <Scenery/>
      <Outskirts/>
      children()
      <path
        class="crosshair"
        d="M{viewport.frame.middle().x} {viewport.frame.middle().y}m-14 0h28m-14-14v28"
      />
    </svg>
    <Controls/>
  </div>
}

// These are below the map, so that they never cover a house.
view Controls() {
  across = min(viewport.frame.width / viewport.scale, F64(city.width)).round().to_int_clamped()

  <div class="controls">
    <span><b>{across.with_commas()}</b> " houses across"</span>
    <span class="muted wide-only">"Drag to pan, and scroll or pinch to zoom"</span>
    <buttons.Buttons
      can_zoom_in={viewport.eye.span > closest_span}
      can_zoom_out={viewport.eye != showing(viewport.bounds)}
      on.zoom={viewport.zoom(value)}
    />
  </div>
}

// Fades whatever is outside the camera's bounds.
view Outskirts() {
  (width, height) = (viewport.frame.width, viewport.frame.height)
  corner = viewport.corner_of(viewport.bounds)
  size = F64(viewport.bounds.width) * viewport.scale
  (left, right) = (max(corner.x, -9.0), min(corner.x + size, width + 9.0))
  (top, bottom) = (max(corner.y, -9.0), min(corner.y + size, height + 9.0))
  inside = "M{left} {top}H{right}V{bottom}H{left}z"

  <path class="outskirts" d="M-9-9H{width + 9.0}V{height + 9.0}H-9z{inside}"/>
  <path class="limits" d={inside}/>
}
