// SVG paths for a patch of the map. All the shapes of one color make up a single path, which keeps
// the page to a few dozen elements.
import ./camera { Point }
import ./city { Address, Side }
import ./survey { Cell }

// A cell is this many units wide in the paths.
pub const cell_units = 100.0
pub const hedge_sizes = 6

fn spot(point: Point) -> Text { "{point.x.to_fixed(0)} {point.y.to_fixed(0)}" }

fn middle(column: F64, row: F64) -> Point {
  Point { x: (column + 0.5) * cell_units, y: (row + 0.5) * cell_units }
}

// As `blend` nears 1, each block of four cells shrinks to its middle, which turns the street into
// the next coarser curve.
fn bend(column: F64, row: F64, blend: F64) -> Point {
  block = middle((column / 2.0).floor() * 2.0 + 0.5, (row / 2.0).floor() * 2.0 + 0.5)
  middle(column, row).toward(block, blend)
}

fn side_toward(cell: Cell, ahead: Int) -> Side? {
  cell.edges.first_where(edge => edge.ahead == ahead)?.side
}

// Where the street crosses into the next cell, or the previous one. At a dead end it stops short.
fn crossing(cell: Cell, ahead: Int, blend: F64) -> Point {
  here = bend(cell.column, cell.row, blend)
  side = side_toward(cell, ahead) else return here
  here.toward(bend(cell.column + F64(side.dx), cell.row + F64(side.dy), blend), 0.5)
}

fn curve(from: Point, around: Point, to: Point) -> Text {
  "M{spot(from)}C{spot(around)} {spot(around)} {spot(to)}"
}

pub fn street(cells: [Cell], blend: F64) -> Text {
  cells
    .map(
      cell => curve(
        crossing(cell, -1, blend),
        bend(cell.column, cell.row, blend),
        crossing(cell, 1, blend),
      )
    )
    .join("")
}

// The part of the street between two houses.
pub fn stretch(cells: [Cell], a: Address, b: Address, blend: F64) -> Text {
  (low, high) = (min(a, b), max(a, b))
  var path = ""
  for cell in cells {
    if cell.district.last() < low or cell.district.first() > high { continue }
    here = bend(cell.column, cell.row, blend)
    from = if cell.district.has(low) { here } else { crossing(cell, -1, blend) }
    to = if cell.district.has(high) { here } else { crossing(cell, 1, blend) }
    path.add(curve(from, here, to))
  }

  path
}

// Arrowheads that point the way the numbers rise, as the street leaves every second cell.
pub fn arrows(cells: [Cell]) -> Text {
  var path = ""
  for cell in cells {
    if cell.district.index % 2 == 0 { continue }
    side = side_toward(cell, 1) else continue
    path.add("M{spot(crossing(cell, 1, 0.0))}{arrowhead(side)}")
  }

  path
}

table arrowhead(side: Side) -> Str {
  :north => "m-6 3l6-7 6 7"
  :east  => "m-3-6l7 6-7 6"
  :south => "m-6-3l6 7 6-7"
  :west  => "m3-6l-7 6 7 6"
}

// A hedge grows wherever the street doesn't cross. There's a path for each size, and a hedge is
// one size larger for every four times farther that it is to walk round.
pub fn hedges(cells: [Cell]) -> List<Text> {
  var paths: List<Text> = List.filled(hedge_sizes, "")
  for cell in cells {
    corner = spot(middle(cell.column + 0.5, cell.row + 0.5))
    for edge in cell.edges {
      if edge.ahead.abs() == 1 or edge.side is :north | :west { continue }
      size = (F64(edge.ahead.abs()).log2() / 2.0).floor().to_int_clamped(0, hedge_sizes - 1)
      paths[size].add("M{corner}{if edge.side == :east { "v-100" } else { "h-100" }}")
    }
  }

  paths
}

// Repeats a shape, which is written relative to the middle of a cell, in each cell that's wanted.
pub fn stamps(cells: [Cell], shape: Str, is_wanted: fn(Int) -> Bool) -> Text {
  var path = ""
  for cell in cells {
    if is_wanted(cell.district.index) { path.add("M{spot(middle(cell.column, cell.row))}{shape}") }
  }

  path
}
