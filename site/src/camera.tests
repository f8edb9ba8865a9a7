const frame = Frame { width: 800.0, height: 400.0 }
const bounds = Square { x: 64, y: 0, width: 64 }
const near = Camera { x: 90.0, y: 30.0, span: 16.0 }
const pixel = Point { x: 500.0, y: 150.0 }

expect near.place_at(pixel, frame) == Point { x: 94.0, y: 28.0 }
expect near.pixel_of(Point { x: 94.0, y: 28.0 }, frame) == pixel
expect Point { x: -0.5, y: 2.9 }.plot() == Plot { x: -1, y: 2 }

test "what's dragged or pinched stays under the fingers" {
  to = Point { x: 300.0, y: 200.0 }
  expect near.dragged(pixel, to, 2.0, frame, bounds) == Camera { x: 96.0, y: 28.0, span: 8.0 }
}

test "no gesture loses the map" (dx: i16, dy: i16) {
  to = Point { x: F64(dx), y: F64(dy) }
  moved = near.dragged(pixel, to, each(0.0, 0.5, 1.0, 1000.0), frame, bounds)
  expect bounds.has(moved.middle().plot())
  expect 3.5 <= moved.span <= 70.5
}
