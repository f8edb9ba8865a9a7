// The camera's path from one view to another. It climbs as far as it needs to, so that the ground
// seems to pass at a steady speed. This is from van Wijk and Nuij's "Smooth and efficient zooming
// and panning", with their rho squared set to 2.
import ./camera { Camera }

// The path is an arc, and `start` and `end` are the angles at which the camera joins and leaves it.
pub type Flight { from: Camera, to: Camera, distance: F64, start: F64, end: F64 }

pub fn Flight.new(from: Camera, to: Camera) -> Flight {
  // The formula divides by the distance, so a plain zoom is treated as a very short trip.
  distance = max(from.middle().distance_to(to.middle()), 0.001)
  growth = to.span.powi(2) - from.span.powi(2)
  travel = 4.0 * distance.powi(2)
  start = -((growth + travel) / (4.0 * from.span * distance)).asinh()
  end = -((growth - travel) / (4.0 * to.span * distance)).asinh()
  Flight { from, to, distance, start, end }
}

pub fn Flight.milliseconds(self) -> F64 { min(300.0 + 330.0 * (@end - @start), 4500.0) }

// Where the camera is when this part of the time has passed.
pub fn Flight.at(self, part: F64) -> Camera {
  if part >= 1.0 { return @to }
  eased = part * part * (3.0 - 2.0 * part)
  turned = (@end - @start) * eased
  height = @from.span / (@start + turned).cosh()
  middle = @from.middle().toward(@to.middle(), height * turned.sinh() / (2.0 * @distance))
  Camera { x: middle.x, y: middle.y, span: height * @start.cosh() }
}
