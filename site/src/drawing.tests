import ./hilbert { Plot }
import ./survey { Patch }

// These are Nos. 0 and 1, with 3 and 2 below them.
fn first_block() -> List<Cell> {
  Patch { level: 0, left: 0, top: 0, right: 2, bottom: 2 }.cells()
}

test "the street joins each house to the next" {
  expect street(first_block(), 0.0)
    == [
      "M50 50C50 50 50 50 100 50",
      "M100 50C150 50 150 50 150 100",
      "M100 150C50 150 50 150 50 200",
      "M150 100C150 150 150 150 100 150",
    ].join("")
  expect arrows(first_block()) == "M150 100m-6-3l6 7 6-7M50 200m-6-3l6 7 6-7"
}

expect stretch(first_block(), 2, 1, 0.0)
  == "M150 50C150 50 150 50 150 100M150 100C150 150 150 150 150 150"

// Folded up, the block is a point from which the street heads south.
expect street(first_block()[2..3], 1.0) == "M100 100C100 100 100 100 100 200"

test "hedges are sized by the walk round them" {
  expect hedges(first_block())
    == ["M100 100h-100", "M200 100v-100M200 200v-100M200 200h-100", "", "", "", ""]
}

expect stamps(first_block(), "h1", index => index == 3) == "M50 150h1"

type Offset = Int where 0 <= it <= 65_532

test "anywhere in the city, the street joins consecutive houses, and a hedge parts all others" (
  left: Offset,
  top: Offset,
) {
  cells = Patch { level: 0, left, top, right: left + 4, bottom: top + 4 }.cells()
  (column, row, (dx, dy)) = (each(0..3), each(0..3), each((1, 0), (0, 1)))
  here = try city.house_at(Plot { x: left + column, y: top + row })
  there = try city.house_at(Plot { x: left + column + dx, y: top + row + dy })
  gap = (here - there).abs()

  between = "{100 * column + 50 + 50 * dx} {100 * row + 50 + 50 * dy}"
  curves = street(cells, 0.0).split('M').list()
  ends = curves.count(piece => piece.starts_with("{between}C") or piece.ends_with(" {between}"))
  expect ends == if gap == 1 { 2 } else { 0 }

  hedge = "M{100 * column + 100} {100 * row + 100}{if dx == 1 { "v" } else { "h" }}-100"
  for size, path in hedges(cells) {
    expect path.contains(hedge)
      == (gap > 1 and size == [4, 16, 64, 256, 1024].count(least => gap >= least))
  }
}

// The street leaves these houses to the south, the east, the north and the west.
test "arrowheads point the way that the numbers rise, on all four sides" {
  cells = Patch { level: 0, left: 0, top: 0, right: 8, bottom: 8 }.cells()
  drawn = [1, 5, 11, 47].map(house => arrows(cells.filter(cell => cell.district.index == house)))
  expect drawn == [
    "M150 100m-6-3l6 7 6-7",
    "M100 350m-3-6l7 6-7 6",
    "M350 200m-6 3l6-7 6 7",
    "M400 750m3-6l-7 6 7 6",
  ]
}
