// Which part of the city is on the screen. Places in the city are measured in houses, and places
// in the frame in pixels.
import ./districts { Square }
import ./hilbert { Plot }

// A square that's shown whole has this much room, so that its edges can be seen.
const margin = 1.1
pub const closest_span = 3.5

pub data Point { x: F64, y: F64 }
pub data Frame { width: F64, height: F64 }

// The camera looks at (x, y), and `span` houses fit across the shorter side of the frame.
pub data Camera { x: F64, y: F64, span: F64 }

pub fn Frame.middle(self) -> Point { Point { x: @width / 2.0, y: @height / 2.0 } }

// Whether a pixel is in the frame, and more than `inset` from its edges.
pub fn Frame.has(self, pixel: Point, inset: F64 = 0.0) -> Bool {
  inset < pixel.x < @width - inset and inset < pixel.y < @height - inset
}

pub fn Point.distance_to(self, other: Point) -> F64 { (@x - other.x).hypot(@y - other.y) }

pub fn Point.toward(self, other: Point, part: F64) -> Point {
  Point { x: @x + (other.x - @x) * part, y: @y + (other.y - @y) * part }
}

pub fn Point.plot(self) -> Plot {
  Plot { x: @x.floor().to_int_clamped(), y: @y.floor().to_int_clamped() }
}

pub fn middle_of(plot: Plot) -> Point { Point { x: F64(plot.x) + 0.5, y: F64(plot.y) + 0.5 } }

// Even a single house is shown with its neighbors.
pub fn showing(square: Square) -> Camera {
  width = F64(square.width)
  Camera {
    x: F64(square.x) + width / 2.0,
    y: F64(square.y) + width / 2.0,
    span: max(width, 4.0) * margin,
  }
}

pub fn Camera.middle(self) -> Point { Point { x: @x, y: @y } }

// How many pixels wide a house's plot is.
pub fn Camera.scale(self, frame: Frame) -> F64 { min(frame.width, frame.height) / @span }

pub fn Camera.pixel_of(self, place: Point, frame: Frame) -> Point {
  Point {
    x: frame.middle().x + (place.x - @x) * @scale(frame),
    y: frame.middle().y + (place.y - @y) * @scale(frame),
  }
}

pub fn Camera.place_at(self, pixel: Point, frame: Frame) -> Point {
  Point {
    x: @x + (pixel.x - frame.middle().x) / @scale(frame),
    y: @y + (pixel.y - frame.middle().y) / @scale(frame),
  }
}

// Drags what's at the pixel `from` to the pixel `to`, and magnifies it by `zoom`. The camera
// stays over `bounds`, and pulls back no farther than it needs to show them.
pub fn Camera.dragged(
  self,
  from: Point,
  to: Point,
  zoom: F64,
  frame: Frame,
  bounds: Square,
) -> Camera {
  whole = showing(bounds)
  span = (@span / zoom).clamp(closest_span, whole.span)
  held = @place_at(from, frame)
  under = Camera { ..self, span }.place_at(to, frame)
  reach = F64(bounds.width - 1) / 2.0
  Camera {
    x: (@x + held.x - under.x).clamp(whole.x - reach, whole.x + reach),
    y: (@y + held.y - under.y).clamp(whole.y - reach, whole.y + reach),
    span,
  }
}
