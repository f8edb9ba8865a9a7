// The city itself: its districts, hedges, street and houses.
import ./districts { Square }
import ./drawing { cell_units, stamps }
import ./hilbert { Order }
import ./survey { Cell, Patch }
import ./viewport

const lawn = "m-50-50h100v100h-100z"
const shadow = "m-26 17a26 6 0 0 0 52 0a26 6 0 0 0-52 0"
const door = "m-11 18v-12a4 4 0 0 1 8 0v12z"
const tree = "m-41-28a7 7 0 0 1 3-11a7 7 0 0 1 12 0a7 7 0 0 1 3 11a12 9 0 0 1-18 0z"

// From high up, houses are only specks. These keep clear of the street and the hedges.
const red_specks = "m-37-36h9v7h-9zm59 59h7v9h-7zm9-52h7v7h-7zm-58 60h7v7h-7z"
const pale_specks = "m-27-26h7v6h-7zm47-12h8v7h-8zm-58 59h8v7h-8zm70 11h6v6h-6z"

table Build | walls: Str                   | roof: Str                             | windows: Str {
  cottage   | "m-20-5h40v23h-40z"          | "m-25-3l9-18h22v-6h6v6h4l9 18z"       | "m4 2h10v8h-10z"
  gabled    | "m-17-9l17-15 17 15v27h-34z" | "m-23-9l23-21 23 21-5 5-18-16-18 16z" | "m3 2h8v8h-8zm-6-14h6v7h-6z"
  townhouse | "m-16-19h32v37h-32z"         | "m-20-17l7-12h26l7 12z"               | "m3 2h8v8h-8zm0-14h8v8h-8zm-14 0h8v8h-8z"
}

// Seven is odd, so the pattern of builds doesn't line up with the blocks of four.
fn build_of(address: Int) -> Build { Build.all[address % 7 % 3] }

// The transform that puts a patch's paths where the camera sees them.
pub fn placement(patch: Patch) -> Text {
  width = hilbert.width(patch.level)
  corner = viewport.corner_of(Square { x: patch.left * width, y: patch.top * width, width })
  "translate({corner.x} {corner.y}) scale({F64(width) * viewport.scale / cell_units})"
}

pub view Scenery() {
  live land = survey.district_detail(viewport.eye)
  live street = survey.street_detail(viewport.eye)

  for level in @land.levels() {
    // The coarser level stays opaque under the finer one, so that nothing shows through both.
    <Land level={level} opacity={if level == @land.level { 1.0 - @land.blend } else { 1.0 }}/>
  }
  for level in @street.levels() {
    <Street level={level} detail={@street}/>
  }
}

view Land(level: Order, opacity: F64) {
  live patch = survey.patch(viewport.eye, viewport.frame, level)
  live cells = @patch.cells()

  <g transform={placement(@patch)} opacity={opacity}>
    for quarter in districts.Quarter.all {
      <path
        class="land quarter-{quarter.name}"
        d={stamps(@cells, lawn, index => index % 4 == Int(quarter))}
      />
    }
  </g>
}

view Street(level: Order, detail: survey.Detail) {
  live patch = survey.patch(viewport.eye, viewport.frame, level)
  live cells = @patch.cells()
  live hedges = drawing.hedges(@cells)

  <g transform={placement(@patch)}>
    <g class="hedges" stroke-opacity={detail.opacity_of(level)}>
      for size, path in @hedges key size { <path d={path} stroke-width={4 + 4 * size}/> }
    </g>
    if level == detail.level {
      path = drawing.street(@cells, detail.blend)
      <path class="curb" d={path} stroke-width={29.0 * (1.0 + detail.blend)}/>
      <path class="street" d={path} stroke-width={23.0 * (1.0 + detail.blend)}/>
      if detail.blend == 0.0 { <path class="arrows" d={drawing.arrows(@cells)}/> }
    }
    <g fill-opacity={detail.opacity_of(level)} stroke-opacity={detail.opacity_of(level)}>
      if level == 0 { <Houses cells={@cells}/> } else { <Specks cells={@cells}/> }
    </g>
  </g>
}

view Houses(cells: [Cell]) {
  <g>
    <path class="trees" d={stamps(cells, tree, house => house % 5 < 2)}/>
    <path class="shadow" d={stamps(cells, shadow, _ => true)}/>
    for build in Build.all {
      <path class="walls" d={stamps(cells, build.walls, house => build_of(house) == build)}/>
      <path
        class="roof-{build.name}"
        d={stamps(cells, build.roof, house => build_of(house) == build)}
      />
      <path class="windows" d={stamps(cells, build.windows, house => build_of(house) == build)}/>
    }
    <path class="doors" d={stamps(cells, door, _ => true)}/>
  </g>
}

view Specks(cells: [Cell]) {
  <g>
    <path class="red-specks" d={stamps(cells, red_specks, index => index % 5 != 0)}/>
    <path class="pale-specks" d={stamps(cells, pale_specks, index => index % 3 != 0)}/>
  </g>
}
