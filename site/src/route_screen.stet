// A route round, in which the letters and the footpaths are marked on the map.
import ./attempt { Attempt }
import ./forecast
import ./residents { numbered }
import ./round_parts { Story }
import ./walk_desk { Bag, Buttons, Outcome, PracticeNote, Scores }

pub view Panel(attempt: Attempt) {
  route = attempt.route

  <Scores attempt={attempt}/>
  if route.is_done() { <Outcome attempt={attempt}/> }
  <Buttons route={route}/>
  if route.is_done() { return }
  <PracticeNote attempt={attempt}/>
  <Story/>
  <p class="position" role="status">"You're at " <b>{numbered(route.position())}</b></p>
  <Bag route={route}/>
  <forecast.Cost route={route}/>
}
