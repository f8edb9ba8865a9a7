import ./camera { Point }
import ./forecast
import ./game
import ./home { Home }
import ./key_screen
import ./map { CityMap }
import ./markers { Marker }
import ./round_parts { Heading }
import ./route_screen
import ./search_screen
import ./sorting_office { ByChance, SortingOffice }
import ./stroll
import ./walk_marks

with SortingOffice = ByChance {}

// The page only ever replaces its address, so the browser's history doesn't grow.
claim never uses Nav.push

fn tap(pixel: Point) {
  match game.play {
    :off_duty => stroll.tap(pixel)
    :searching(search) => search_screen.tap(search, pixel)
    :walking(attempt) => walk_marks.tap(attempt.route, pixel)
  }
}

fn marker_at(pixel: Point) -> Marker? {
  if game.play is :walking(attempt) { walk_marks.marker_at(attempt.route, pixel) } else { none }
}

view Page() {
  <main class="game" class.light={not game.is_night} class.dark={game.is_night}>
    // The key scrolls the desk back to its top for each new screen.
    <div id="desk" class="desk" tabindex="-1" key={game.screens_shown}>
      if game.play is not :off_duty { <Heading/> }
      match game.play {
        :off_duty => <Home/>
        :searching(search) => <search_screen.Panel search={search}/>
        :walking(attempt) if game.has_keys => <key_screen.Panel attempt={attempt}/>
        :walking(attempt) => <route_screen.Panel attempt={attempt}/>
      }
    </div>
    <CityMap
      is_long_press_used={forecast.is_finger_asking}
      on.tap={tap(value)}
      on.long_press={forecast.ask_by_finger(marker_at(value))}
      on.release={forecast.ask_by_finger(none)}
    >
      match game.play {
        :off_duty => <stroll.Marks/>
        :searching(search) => <search_screen.Marks search={search}/>
        :walking(attempt) => <walk_marks.Marks route={attempt.route}/>
      }
    </CityMap>
  </main>
}
