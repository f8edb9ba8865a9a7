// Where the camera is now, and the ways to move it.
import page
import extra/gestures { Motion }

import ./camera { Camera, Frame, Point, showing }
import ./city { Address }
import ./districts { Square, whole_city }
import ./fences
import ./flight { Flight }
import ./survey

// The map goes into no district that's smaller than this, since it shows its 16 doors at once.
pub const closest_level = 2

pub var frame = Frame { width: 800.0, height: 800.0 }
pub var eye = showing(whole_city.square())
var destination = showing(whole_city.square())

// The part of the city that the camera has to stay over.
pub var bounds = whole_city.square()

pub live scale = @eye.scale(@frame)
pub live is_flying = fly.running

// Where the camera will be once it's at rest.
live landing = if @is_flying { @destination } else { @eye }

// The level of the districts that have signs, and that a tap goes into.
pub live sign_level = survey.district_detail(@eye).nearest()

// The district in the middle of the screen, whose quarters are the ones with signs.
pub live district = districts.around(
  city.house_at(@eye.middle().plot()) else panic("the camera stays over the city"),
  @sign_level + 1,
)

// Whether it's close enough to read the door numbers, and to knock.
pub live is_at_doors = @sign_level == 1

task measure {
  await page.watch_rect("#map", found => {
    if found is some(box) and box.width > 0.0 and box.height > 0.0 {
      @frame = Frame { width: box.width, height: box.height }
    }
  })
}

pub fn pixel_of(place: Point) -> Point { @eye.pixel_of(place, @frame) }

pub fn corner_of(square: Square) -> Point { pixel_of(Point { x: F64(square.x), y: F64(square.y) }) }

pub fn house_under(pixel: Point) -> Address? { city.house_at(@eye.place_at(pixel, @frame).plot()) }

pub fn prefers_stillness() -> Bool { Window.matches_media("(prefers-reduced-motion: reduce)") }

action fly(to: Camera) {
  restart if running

  @destination = to
  flight = Flight(@eye, to)
  if not prefers_stillness() {
    start = await Window.next_frame()
    while @eye != to {
      now = await Window.next_frame()
      @eye = flight.at((now - start) / flight.milliseconds())
    }
  }

  @eye = to
}

pub fn fly_to(square: Square) { fly(showing(square)) }

pub fn confine_to(square: Square) {
  @bounds = square
  fly_to(square)
}

// Goes into the signed district that this house is in.
pub fn dive_toward(house: Address) {
  fly_to(districts.around(house, max(@sign_level, closest_level)).square())
}

pub fn center_on(house: Address) {
  plot = city.plot_of(house)
  fly_to(Square { x: plot.x, y: plot.y, width: 1 })
}

pub fn is_in_view(house: Address) -> Bool {
  @frame.has(pixel_of(camera.middle_of(city.plot_of(house))))
}

// Moves over if the neighbor that a resident tells of is off the screen.
pub fn reveal_neighbor(house: Address) {
  hint = fences.back_fence(house) else return
  if @bounds.has(city.plot_of(hint.neighbor)) and not is_in_view(hint.neighbor) { center_on(house) }
}

// Follows the player to a door. From close by, that shows the neighbor in its hint too.
pub fn reveal_door(house: Address) {
  bring_into_view(camera.middle_of(city.plot_of(house)), 0.0)
  if @is_at_doors { reveal_neighbor(house) }
}

// Pans to a place, unless it's on the screen with `room` pixels to spare.
pub fn bring_into_view(place: Point, room: F64) {
  pixel = @landing.pixel_of(place, @frame)
  if @frame.has(pixel, inset: room) { return }
  fly(@landing.dragged(pixel, @frame.middle(), 1.0, @frame, @bounds))
}

pub fn follow(motion: Motion) {
  fly.stop()
  from = Point { x: motion.x - motion.dx, y: motion.y - motion.dy }
  @eye = @eye.dragged(from, Point { x: motion.x, y: motion.y }, motion.scale, @frame, @bounds)
}

// A factor of 0 goes all the way out. Presses in quick succession add up.
pub fn zoom(factor: F64) {
  if factor == 0.0 { return fly_to(@bounds) }
  fly(@landing.dragged(@frame.middle(), @frame.middle(), factor, @frame, @bounds))
}

// An arrow key moves by less than one bend of the street, so that it can't skip over a house.
pub fn nudge(motion: Motion) {
  if motion.scale != 1.0 { return zoom(motion.scale) }
  step = min(@frame.width, @frame.height) / 24.0
  follow(Motion { ..motion, dx: motion.dx.sign() * step, dy: motion.dy.sign() * step })
}
