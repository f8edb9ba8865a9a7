// A route round, in which the letters and the footpaths are marked on the map.
import ./attempt { Attempt }
import ./camera { Point }
import ./forecast
import ./game
import ./markers { Marker }
import ./residents { numbered }
import ./round_parts { Story }
import ./walk { Walk }
import ./walk_desk { Bag, Buttons, Outcome, PracticeNote, Scores }
import ./walk_marks { WalkMarks }

pub fn tap(route: Walk, pixel: Point) {
  if marker_at(route, pixel) is some(marker) { _ = game.go(marker.move()) }
}

pub fn marker_at(route: Walk, pixel: Point) -> Marker? {
  if route.is_done() { return none }

  // This takes in a letter's corners, once it has grown under the pointer, and leaves a finger some
  // room around a small one.
  reach = max(0.8 * walk_marks.usual_width, walk_marks.usual_width / 2.0 + 15.0)
  walk_marks.near(pixel, markers.for_errand(route.errand), reach).first()
}

pub view Marks(route: Walk) {
  <WalkMarks
    route={route}
    marked={markers.for_errand(route.errand)}
    width={walk_marks.usual_width}
    on.choose={_ = game.go(value)}
  />
}

pub view Panel(attempt: Attempt) {
  route = attempt.route

  <Scores attempt={attempt}/>
  if route.is_done() { <Outcome attempt={attempt}/> }
  <Buttons route={route}/>
  if route.is_done() { return }
  <PracticeNote attempt={attempt}/>
  <Story/>
  <p class="position" role="status">"You're at " <b>{numbered(route.position())}</b></p>
  <Bag route={route}/>
  <forecast.Cost route={route}/>
}
