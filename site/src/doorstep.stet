// A visit to a house: what its resident says, and where on the map they're pointing.
import avatar { Avatar }

import ./city { Address }
import ./districts
import ./fences
import ./residents { name_at, numbered }
import ./signs { Pinned }
import ./viewport

// The resident says `remark` first, if there is one.
pub view Doorstep(house: Address, remark: Str = "") {
  <section class="doorstep" key={house}>
    <header>
      <Avatar name={name_at(house)}/>
      <strong>{name_at(house)}</strong>
      <span class="muted">{numbered(house)}</span>
    </header>
    if not remark.is_empty() { <p class="remark">"“{remark}”"</p> }
    <p class="gossip">"“{residents.gossip_at(house)}”"</p>
    if fences.back_fence(house) is some(hint) {
      <p class="gap">
        "By the street, they're " <b>"{hint.gap().with_commas()} doors"</b> " apart."
      </p>
    }
  </section>
}

// Rings the house, if there is one, and draws an arrow over its back fence. Its children are the
// writing on the map, which goes over the ring and under the arrow.
pub view DoorMark(house: Address?, children: view()) {
  if house is some(door) {
    <OnHouse house={door}><circle r={max(41.0, 700.0 / viewport.scale)}/></OnHouse>
  }
  children()
  if house is some(door) and fences.back_fence(door) is some(hint) {
    (dx, dy) = (hint.side.dx, hint.side.dy)
    <OnHouse house={door}>
      <path d="M42-4h6v-7l14 11-14 11v-7h-6z" transform="matrix({dx} {dy} {-dy} {dx} 0 0)"/>
    </OnHouse>
  }
}

// In here, a plot is 100 units wide.
view OnHouse(house: Address, children: view()) {
  <Pinned district={districts.around(house, 0)}>
    <g class="door-mark" transform="scale({viewport.scale / 100.0})">children()</g>
  </Pinned>
}
