import ./camera { Point }
import ./forecast
import ./game
import ./home { Home }
import ./key_screen
import ./map { CityMap }
import ./markers { Marker }
import ./round_parts { Heading }
import ./route_screen
import ./search_screen
import ./sorting_office { ByChance, SortingOffice }
import ./stroll

with SortingOffice = ByChance {}

// The page only ever replaces its address, so the browser's history doesn't grow.
claim never uses Nav.push

fn tap(pixel: Point) {
  match game.play {
    :off_duty => stroll.tap(pixel)
    :searching(search) => search_screen.tap(search, pixel)
    :on_route(attempt) => route_screen.tap(attempt.route, pixel)
    :with_keys(attempt) => key_screen.tap(attempt.route, pixel)
  }
}

fn marker_at(pixel: Point) -> Marker? {
  match game.play {
    :off_duty | :searching(_) => none
    :on_route(attempt) => route_screen.marker_at(attempt.route, pixel)
    :with_keys(attempt) => key_screen.marker_at(attempt.route, pixel)
  }
}

view Page() {
  <main class="game" class.light={not game.is_night} class.dark={game.is_night}>
    // The key scrolls the desk back to its top for each new screen.
    <div id="desk" class="desk" tabindex="-1" key={game.screens_shown}>
      if game.play is not :off_duty { <Heading/> }
      match game.play {
        :off_duty => <Home/>
        :searching(search) => <search_screen.Panel search={search}/>
        :on_route(attempt) => <route_screen.Panel attempt={attempt}/>
        :with_keys(attempt) => <key_screen.Panel attempt={attempt}/>
      }
    </div>
    <CityMap
      is_long_press_used={forecast.is_finger_asking}
      on.tap={tap(value)}
      on.long_press={forecast.ask_by_finger(marker_at(value))}
      on.release={forecast.ask_by_finger(none)}
    >
      match game.play {
        :off_duty => <stroll.Marks/>
        :searching(search) => <search_screen.Marks search={search}/>
        :on_route(attempt) => <route_screen.Marks route={attempt.route}/>
        :with_keys(attempt) => <key_screen.Marks route={attempt.route}/>
      }
    </CityMap>
  </main>
}
