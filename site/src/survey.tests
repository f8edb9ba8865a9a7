import ./camera { showing }
import ./districts { whole_city }

const frame = Frame { width: 1600.0, height: 800.0 }

test "a district that's shown whole is drawn crisply, in quarters" {
  level = each(2..17)
  shown = showing(District { level, index: 0 }.square())
  expect district_detail(shown) == Detail { level: level - 1, blend: 0.0 }
}

expect patch(showing(whole_city.square()), frame, 12).cells().size == 256

test "a cell knows what's on each side of it" {
  cell = Patch { level: 0, left: 2, top: 0, right: 4, bottom: 2 }.cells()[1]
  expect (cell.column, cell.row, cell.district.index) == (1.0, 0.0, 15)
  expect cell.edges.map(edge => "{edge.side.name} {edge.ahead}")
    == ["east 1", "south -3", "west -1"]
}

test "there's never much to draw, however high the camera is" {
  above = Camera { x: 30_000.5, y: 30_000.5, span: 3.5 * 1.21.powi(each(0..53)) }
  expect 0 < patch(above, frame, street_detail(above).level).cells().size < 2000
}

test "every house on the screen is in the patch that's drawn" (house: city.Address, zoom: u8) {
  place = camera.middle_of(city.plot_of(house))
  above = Camera { x: place.x, y: place.y, span: 3.5 * 1.04.powi(zoom) }
  screen = each(frame, Frame { width: 360.0, height: 500.0 })
  shown = patch(above, screen, street_detail(above).level)
  width = hilbert.width(shown.level)
  for pixel in [Point { x: 0.0, y: 0.0 }, Point { x: screen.width, y: screen.height }] {
    plot = above.place_at(pixel, screen).plot()
    expect shown.left <= plot.x.clamp(0, 65_535) / width < shown.right
    expect shown.top <= plot.y.clamp(0, 65_535) / width < shown.bottom
  }
}
