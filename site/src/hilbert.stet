// The Hilbert curve. The curve of order n visits every plot of a square that is 2^n plots wide.
// It starts in the north-west corner and ends in the north-east, with x growing to the east and
// y to the south.

pub const max_order = 16

pub type Order = Int where 0 <= it <= max_order
pub data Plot { x: Int, y: Int }

// How many plots wide the square is.
pub fn width(order: Order) -> Int { 1 << order }

// How many plots the square has.
pub fn length(order: Order) -> Int { 1 << (2 * order) }

pub fn Plot.is_inside(self, order: Order) -> Bool {
  0 <= @x < width(order) and 0 <= @y < width(order)
}

pub spec fn share_a_side(a: Plot, b: Plot) -> Bool { (a.x - b.x).abs() + (a.y - b.y).abs() == 1 }

// The plot that the curve reaches after `index` steps. The curve is four copies of the next
// smaller one, and the first and last of those are mirrored so that their ends meet the others.
pub fn plot_at(order: Order, index: Int) -> Plot {
  require 0 <= index < length(order)
  claim result.is_inside(order)
  claim never panics except ["deep recursion"]
  claim terminates
  decreases order

  if order == 0 { return Plot { x: 0, y: 0 } }
  half = width(order - 1)
  quarter = length(order - 1)
  rank = quarters_in(index, quarter)
  inner = plot_at(order - 1, index - rank * quarter)
  match rank {
    0 => Plot { x: inner.y, y: inner.x }
    1 => Plot { x: inner.x, y: half + inner.y }
    2 => Plot { x: half + inner.x, y: half + inner.y }
    else => Plot { x: 2 * half - 1 - inner.y, y: half - 1 - inner.x }
  }
}

fn quarters_in(index: Int, quarter: Int) -> Int {
  if index < quarter {
    0
  } else if index < 2 * quarter {
    1
  } else if index < 3 * quarter {
    2
  } else {
    3
  }
}

// How many steps the curve takes to reach a plot.
pub fn index_at(order: Order, plot: Plot) -> Int {
  require plot.is_inside(order)
  claim 0 <= result < length(order)
  claim never panics except ["deep recursion"]
  claim terminates
  decreases order

  if order == 0 { return 0 }
  half = width(order - 1)
  quarter = length(order - 1)
  (x, y) = (plot.x, plot.y)
  match (x < half, y < half) {
    (true, true) => index_at(order - 1, Plot { x: y, y: x })
    (true, false) => quarter + index_at(order - 1, Plot { x, y: y - half })
    (false, false) => 2 * quarter + index_at(order - 1, Plot { x: x - half, y: y - half })
    (false, true) =>
      3 * quarter + index_at(order - 1, Plot { x: half - 1 - y, y: 2 * half - 1 - x })
  }
}

pub proof fn index_comes_back(order: Order, index: Int) {
  require 0 <= index < length(order)
  claim index_at(order, plot_at(order, index)) == index

  if order > 0 {
    quarter = length(order - 1)
    index_comes_back(order - 1, index - quarters_in(index, quarter) * quarter)
  }
}

pub proof fn plot_comes_back(order: Order, plot: Plot) {
  require plot.is_inside(order)
  claim plot_at(order, index_at(order, plot)) == plot

  if order > 0 {
    half = width(order - 1)
    (x, y) = (plot.x, plot.y)
    match (x < half, y < half) {
      (true, true) => plot_comes_back(order - 1, Plot { x: y, y: x })
      (true, false) => plot_comes_back(order - 1, Plot { x, y: y - half })
      (false, false) => plot_comes_back(order - 1, Plot { x: x - half, y: y - half })
      (false, true) => plot_comes_back(order - 1, Plot { x: half - 1 - y, y: 2 * half - 1 - x })
    }
  }
}

proof fn ends_in_corners(order: Order) {
  claim plot_at(order, 0) == Plot { x: 0, y: 0 }
  claim plot_at(order, length(order) - 1) == Plot { x: width(order) - 1, y: 0 }

  if order > 0 { ends_in_corners(order - 1) }
}

// A step either stays in one quarter, or goes from the end of one to the start of the next.
pub proof fn never_jumps(order: Order, index: Int) {
  require 0 <= index < length(order) - 1
  claim share_a_side(plot_at(order, index), plot_at(order, index + 1))

  if order > 0 {
    quarter = length(order - 1)
    inner = index - quarters_in(index, quarter) * quarter
    if inner < quarter - 1 { never_jumps(order - 1, inner) } else { ends_in_corners(order - 1) }
  }
}

// Each four steps of the curve fill a block of two by two plots, and those blocks lie along the
// next smaller curve.
pub proof fn blocks_follow_the_curve(order: Order, index: Int) {
  require order > 0 and 0 <= index < length(order)

  spec plot = plot_at(order, index)
  claim plot_at(order - 1, index / 4) == Plot { x: plot.x / 2, y: plot.y / 2 }

  if order > 1 {
    quarter = length(order - 1)
    blocks_follow_the_curve(order - 1, index - quarters_in(index, quarter) * quarter)
  }
}
