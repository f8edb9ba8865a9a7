// The writing on the map: a sign for each district or, from close by, a number for each door.
import ./districts { District }
import ./hilbert
import ./survey
import ./viewport
import ./city
import ./camera

pub view Signs() {
  live level = if viewport.is_at_doors { 0 } else { viewport.sign_level }
  live patch = survey.patch(viewport.eye, viewport.frame, @level)
  live signed = @patch.cells()
    .map(cell => cell.district)
    .filter(district => viewport.bounds.has(city.plot_of(district.first())))

  for district in @signed key "{district.level} {district.index}" {
    <Pinned district={district}>
      if district.level == 0 {
        <DoorNumber house={district.index}/>
      } else {
        <Sign district={district}/>
      }
    </Pinned>
  }
}

// Draws its children around the middle of a district, wherever the camera has that.
pub view Pinned(district: District, children: view()) {
  live place = camera.showing(district.square()).middle()
  live pixel = viewport.pixel_of(@place)

  <g transform="translate({@pixel.x.to_fixed(1)} {@pixel.y.to_fixed(1)})">children()</g>
}

// SVG can't size a box to its text, so this guesses the width of some digits, in ems.
fn ems(digits: Str) -> F64 { F64(digits.size) * 0.53 + 1.0 }

view Sign(district: District) {
  quarter = district.quarter()
  last = "to {district.last().with_commas()}"
  (width, height) = (15.0 * ems(last), 80.0)
  readable = (min(viewport.frame.width, viewport.frame.height) / 600.0).clamp(0.75, 1.1)
  room = 0.95 * F64(hilbert.width(district.level)) * viewport.scale
  size = min(readable, room / max(width, height))

  <g class="sign quarter-{quarter.name}" transform="scale({size})">
    <rect x={-width / 2.0} y="-20" width={width} height="60" rx="7"/>
    <circle cy="-22" r="18"/>
    <text class="letter" y="-15">{quarter.letter}</text>
    <text class="first" y="13">{district.first().with_commas()}</text>
    <text class="last" y="31">{last}</text>
  </g>
}

// How far a door's plate is below the middle of its house, in pixels.
live plate_top = viewport.scale * 0.21

// The plate has to fit across its plot, and between the house and the plot's southern edge.
fn plate_em(digits: Str) -> F64 { min(viewport.scale * min(0.9 / ems(digits), 0.2), 17.0) }

// This ends at the foot of the digits, which leaves a finger more of any footpath below them.
pub fn is_on_door_number(pixel: camera.Point) -> Bool {
  house = viewport.house_under(pixel) else return false
  (digits, middle) = (house.with_commas(), viewport.pixel_of(camera.middle_of(city.plot_of(house))))
  viewport.is_at_doors
    and (pixel.x - middle.x).abs() <= plate_em(digits) * ems(digits) / 2.0
    and 0.0 <= pixel.y - middle.y - @plate_top <= plate_em(digits)
}

pub view DoorNumber(house: Int) {
  digits = house.with_commas()
  size = plate_em(digits)

  <g class="door-number" transform="translate(0 {@plate_top}) scale({size / 15.0})">
    <rect x={-7.5 * ems(digits)} width={15.0 * ems(digits)} height="20" rx="4"/>
    <text y="15">{digits}</text>
  </g>
}

// Frames the district whose quarters are being chosen from. At night, it also divides that into
// quarters, and hangs a lantern in the corner where the street comes in.
pub view DistrictFrame(is_night: Bool = false) {
  square = viewport.district.square()
  corner = viewport.corner_of(square)
  size = F64(square.width) * viewport.scale

  <g class="district-frame" transform="translate({corner.x} {corner.y})">
    <path d="M0 0H{size}V{size}H0z"/>
    if is_night {
      entrance = viewport.district.corner_of(:a)
      <path d="M{size / 2.0} 0V{size}M0 {size / 2.0}H{size}" stroke-dasharray="3 7"/>
      <circle
        class="lantern"
        cx={if entrance is :north_west | :south_west { 0.0 } else { size }}
        cy={if entrance is :north_west | :north_east { 0.0 } else { size }}
        r="9"
      />
    }
  </g>
}
