import ./city { Address }
import ./districts
import ./hilbert { Order }

const views = [
  Camera { x: 32_768.0, y: 32_768.0, span: 72_000.0 },
  Camera { x: 32_768.0, y: 32_768.0, span: 17.6 },
  Camera { x: 2.0, y: 2.0, span: 4.4 },
  Camera { x: 65_534.0, y: 65_534.0, span: 4.4 },
]

fn looks_like(a: Camera, b: Camera) -> Bool {
  a.middle().distance_to(b.middle()) < b.span / 1000.0 and a.span.is_near(b.span, b.span / 1000.0)
}

test "a flight leaves and lands without a jump" {
  (from, to) = (views[each(0..4)], views[each(0..4)])
  flight = Flight(from, to)
  expect looks_like(flight.at(0.0), from) and looks_like(flight.at(0.9999), to)
  expect flight.at(1.0) == to and flight.milliseconds() >= 300.0
}

// To cross the city, the camera climbs until it can see all of it.
expect Flight(views[2], views[3]).at(0.5).span > 65_536.0

// The page panics if there's no house in the middle of the map.
test "a flight stays over the city" (from: (Address, Order), to: (Address, Order), moment: u8) {
  start = camera.showing(districts.around(from.0, from.1).square())
  end = camera.showing(districts.around(to.0, to.1).square())
  above = Flight(start, end).at(F64(moment) / 255.0)
  expect city.house_at(above.middle().plot()) is not none and above.span >= camera.closest_span
}
