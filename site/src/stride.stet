// A move counts at once, but the carrier takes a moment to walk it on the map.
import ./city { Address }
import ./viewport
import ./walk { Leg }

// How much of the latest leg the carrier has been seen to walk, from 0 to 1.
var part = 1.0

pub action begin(steps: Int) {
  restart if running

  // This may have cut short an earlier stride.
  @part = 1.0
  if viewport.prefers_stillness() { return }
  milliseconds = min(100.0 + 45.0 * F64(steps), 1200.0)
  @part = 0.0
  began = await Window.next_frame()
  while @part < 1.0 {
    now = await Window.next_frame()
    @part = min((now - began) / milliseconds, 1.0)
  }
}

pub fn finish() {
  begin.stop()
  @part = 1.0
}

// The legs as far as the carrier has got, while the last one is still being walked.
pub fn so_far(legs: [Leg]) -> List<Leg> {
  last = legs.last() else return legs
  if @part >= 1.0 { return legs }
  reached: Address = last.from + (F64(last.gate - last.from) * @part).to_int_clamped()
  legs[..legs.size - 1] + [Leg { from: last.from, gate: reached, to: reached }]
}
