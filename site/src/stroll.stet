// Between rounds, the whole city is open to wander in.
import ./camera { Point }
import ./city { Address }
import ./desk
import ./doorstep { DoorMark, Doorstep }
import ./fold_guide { FoldGuide }
import ./residents
import ./signs { DistrictFrame, Signs }
import ./viewport

table Sight    | title: Str               | house: Address {
  widest_fence | "The farthest neighbors" | 357_913_941
  halfway      | "Halfway house"          | 2_147_483_648
  corner       | "The quiet corner"       | 1_431_655_765
  last         | "The end of the street"  | 4_294_967_295
}

pub var visited: Address? = none

// Whether the desk shows the panel that a knock is answered in.
pub var is_open = false

pub fn set_open(is_wanted: Bool) { @is_open = is_wanted }

pub fn end() {
  @visited = none
  @is_open = false
}

pub fn tap(pixel: Point) {
  house = viewport.house_under(pixel) else return
  if not viewport.is_at_doors { return viewport.dive_toward(house) }
  @visited = house
  @is_open = true
  viewport.reveal_neighbor(house)
  desk.scroll_to("answer")
}

fn visit(house: Address) {
  @visited = house
  viewport.center_on(house)
  desk.scroll_to("answer")
}

pub view Marks() {
  <DistrictFrame/>
  <DoorMark house={@visited}><Signs/></DoorMark>
}

pub view Panel() {
  <Lookup/>
  <div id="answer" aria-live="polite">
    if @visited is some(house) {
      <Doorstep house={house}/>
    } else {
      <p class="muted">"Or keep tapping the map until you reach a door, and knock."</p>
    }
  </div>
  <div class="row">
    for sight in Sight.all {
      <button class="small" on.click={visit(sight.house)}>{sight.title}</button>
    }
  </div>
  <FoldGuide district={viewport.district} title="In this district"/>
}

view Lookup() {
  var typed = ""
  var is_refused = false

  fn look_up() {
    address = residents.read_address(@typed)
    @is_refused = address is none
    if address is some(house) { visit(house) } else { desk.scroll_to("lookup") }
  }

  <form id="lookup" class="lookup" on.submit={look_up()}>
    <label>
      "Visit any house"
      <input inputmode="numeric" placeholder="Your birthday, say: 19870423" value={edit @typed}/>
    </label>
    <button>"Go"</button>
    if @is_refused {
      <p class="danger" role="alert">"Houses have whole numbers from 0 to 4,294,967,295."</p>
    }
  </form>
}
