import ./survey { Patch }

// These are Nos. 0 and 1, with 3 and 2 below them.
fn first_block() -> List<Cell> {
  Patch { level: 0, left: 0, top: 0, right: 2, bottom: 2 }.cells()
}

test "the street joins each house to the next" {
  expect street(first_block(), 0.0)
    == [
      "M50 50C50 50 50 50 100 50",
      "M100 50C150 50 150 50 150 100",
      "M100 150C50 150 50 150 50 200",
      "M150 100C150 150 150 150 100 150",
    ].join("")
  expect arrows(first_block()) == "M150 100m-6-3l6 7 6-7M50 200m-6-3l6 7 6-7"
}

expect stretch(first_block(), 2, 1, 0.0)
  == "M150 50C150 50 150 50 150 100M150 100C150 150 150 150 150 150"

// Folded up, the block is a point from which the street heads south.
expect street(first_block()[2..3], 1.0) == "M100 100C100 100 100 100 100 200"

test "hedges are sized by the walk round them" {
  expect hedges(first_block())
    == ["M100 100h-100", "M200 100v-100M200 200v-100M200 200h-100", "", "", "", ""]
}

expect stamps(first_block(), "h1", index => index == 3) == "M50 150h1"
