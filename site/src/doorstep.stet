// A visit to a house: what its resident says, and where on the map they're pointing.
import avatar { Avatar }

import ./city { Address }
import ./districts
import ./fences
import ./residents { name_at, numbered }
import ./signs { Pinned }
import ./viewport

// The resident says `remark` first, if there is one.
pub view Doorstep(house: Address, remark: Str = "") {
  <section class="doorstep" key={house}>
    <header>
      <Avatar name={name_at(house)}/>
      <strong>{name_at(house)}</strong>
      <span class="muted">{numbered(house)}</span>
    </header>
    if not remark.is_empty() { <p class="remark">"“{remark}”"</p> }
    <p class="gossip">"“{residents.gossip_at(house)}”"</p>
    if fences.back_fence(house) is some(hint) {
      <p class="gap">
        "By the street, they're " <b>"{hint.gap().with_commas()} doors"</b> " apart."
      </p>
    }
  </section>
}

// Rings the house, and draws an arrow over its back fence.
pub view DoorMark(house: Address) {
  <Pinned district={districts.around(house, 0)}>
    <g class="door-mark" transform="scale({viewport.scale / 100.0})">
      <circle r={max(41.0, 700.0 / viewport.scale)}/>
      if fences.back_fence(house) is some(hint) {
        (dx, dy) = (hint.side.dx, hint.side.dy)
        <path d="M41-4h17v-7l15 11-15 11v-7h-17z" transform="matrix({dx} {dy} {-dy} {dx} 0 0)"/>
      }
    </g>
  </Pinned>
}
