// What the camera can see. The map never looks at more than a couple of thousand districts: from
// higher up it just uses larger ones.
import ./camera { Camera, Frame, Point }
import ./city { Side }
import ./districts { District }
import ./hilbert { Order, Plot, max_order }

// The street is drawn this many levels finer than the districts that are tinted and signed.
const street_levels = 3

// The level of district to draw. Around each doubling of the span there's a short stretch where
// it blends into the next level up, and `blend` goes from 0 to 1.
pub data Detail { level: Order, blend: F64 }

// The districts to draw are the largest that are no wider than this share of the camera's span. A
// district that's shown whole fills 1 / 1.1 of the span, so the share is between that and half of
// it, which picks its quarters. It also leaves room to zoom a little either way before they change.
const widest_share = 0.62

// How far through each doubling of the span a level begins to blend into the next. A district
// that's shown whole is log2(2 * 1.1 * 0.62), or 0.45, of the way through, so it's drawn crisply.
const blend_start = 0.65

// When a district is shown whole, this is the level of its quarters.
pub fn district_detail(camera: Camera) -> Detail {
  height = (camera.span * widest_share).log2().clamp(1.0, F64(max_order - 1))
  Detail {
    level: height.floor().to_int_clamped(1, max_order - 1),
    blend: ((height - height.floor() - blend_start) / (1.0 - blend_start)).clamp(0.0, 1.0),
  }
}

pub fn street_detail(camera: Camera) -> Detail {
  detail = district_detail(camera)
  if detail.level < street_levels { return Detail { level: 0, blend: 0.0 } }
  Detail { ..detail, level: detail.level - street_levels }
}

pub fn Detail.nearest(self) -> Order {
  if @blend > 0.5 { @level + 1 } else { @level }
}

// The one or two levels to draw, coarser first.
pub fn Detail.levels(self) -> List<Order> {
  if @blend > 0.0 { [@level + 1, @level] } else { [@level] }
}

pub fn Detail.opacity_of(self, level: Order) -> F64 {
  if level == @level { 1.0 - @blend } else { @blend }
}

// A rectangle of districts of one level. Its edges are counted in those districts.
pub data Patch { level: Order, left: Int, top: Int, right: Int, bottom: Int }

// The edges are rounded outward to even numbers, so that a small pan leaves the patch as it was.
pub fn patch(camera: Camera, frame: Frame, level: Order) -> Patch {
  pair = 2 * hilbert.width(level)
  across = hilbert.width(max_order - level)
  from = camera.place_at(Point { x: 0.0, y: 0.0 }, frame).plot()
  to = camera.place_at(Point { x: frame.width, y: frame.height }, frame).plot()
  Patch {
    level,
    left: max(from.x / pair * 2, 0),
    top: max(from.y / pair * 2, 0),
    right: min(to.x / pair * 2 + 2, across),
    bottom: min(to.y / pair * 2 + 2, across),
  }
}

// One district of a patch. Its column and row are counted from the patch's corner.
pub data Cell { column: F64, row: F64, district: District, edges: List<Edge> }

// The district on this side is `ahead` districts farther along the street, or behind if negative.
pub data Edge { side: Side, ahead: Int }

pub fn Patch.cells(self) -> List<Cell> {
  var cells = List<Cell>()
  grid = List.filled_by(@bottom - @top + 2, row => @indexes_along(@top - 1 + row))
  for row in 0..@bottom - @top {
    for column in 0..@right - @left {
      index = grid[row + 1][column + 1] else panic("a patch is inside the city")
      edges = Side.all.filter_map(
        side => grid[row + 1 + side.dy][column + 1 + side.dx].map(other => Edge {
          side,
          ahead: other - index,
        })
      )
      cells.push(Cell {
        column: F64(column),
        row: F64(row),
        district: District { level: @level, index },
        edges,
      })
    }
  }

  cells
}

// The indexes of a row of districts, with one more at each end. They're none outside the city.
fn Patch.indexes_along(self, y: Int) -> List<Int?> {
  order = max_order - @level
  List.filled_by(@right - @left + 2, column => {
    place = Plot { x: @left - 1 + column, y }
    if place.is_inside(order) { some(hilbert.index_at(order, place)) } else { none }
  })
}
