// Cuts the screen into panes, one for each view.

import ./geometry { Axis, Bounds, Vec, are_spread, differ_along }

pub const max_pixels = 1_000_000

pub type Pixels = Int where 0 <= it <= max_pixels

// A part of the screen. It has the pixel at (x, y), and not the one at (x + width, y + height).
pub data Rect { x: Pixels, y: Pixels, width: Pixels, height: Pixels }
  where 1 <= width <= max_pixels - x, 1 <= height <= max_pixels - y

// How many panes this can be cut into, whichever way the cuts go.
pub fn Rect.most_panes(self) -> Int { min(@width, @height) }

pub spec fn has_pixel(rect: Rect, x: Int, y: Int) -> Bool {
  rect.x <= x < rect.x + rect.width and rect.y <= y < rect.y + rect.height
}

// Each pixel of the screen is in one pane, and no pane has a pixel outside it.
pub spec fn cover_exactly(panes: [Rect], screen: Rect) -> Bool {
  every x: Int, y: Int {
    panes.count(pane => has_pixel(pane, x, y)) == Int(has_pixel(screen, x, y))
  }
}

// A view that needs a pane, and where in the world it looks.
type Spot { view: Int, center: Vec }
type Tile { view: Int, pane: Rect }

// Returns a pane for each of the centers, in their order. The panes have about the same area, and
// lie as the centers do, so that a view of the left of the world is on the left of the screen.
pub fn tile(screen: Rect, centers: [Vec]) -> List<Rect> {
  require 1 <= centers.size <= screen.most_panes()

  claim result.size == centers.size
  claim cover_exactly(result, screen)
  claim every pane in result { pane.width <= screen.width and pane.height <= screen.height }

  spots = List.filled_by(centers.size, view => Spot { view, center: centers[view] })
  axis = if centers.size == 2 { widest_axis(screen, centers) } else { shapely_axis(screen) }
  divide(screen, spots, axis).sorted_by(each => each.view).map(each => each.pane)
}

// The axis along which the points would need the larger share of the pane.
pub fn widest_axis(pane: Rect, points: [Vec]) -> Axis {
  require not points.is_empty()

  claim if points.all(point => point.is_in_world()) and are_spread(points) {
    differ_along(points, result)
  }

  bounds = Bounds.around(points)
  proof wider_share_is_real(bounds.width(), bounds.height(), pane.width, pane.height)
  proof wider_share_is_real(bounds.height(), bounds.width(), pane.height, pane.width)
  prove if points.all(point => point.is_in_world()) and are_spread(points) {
    0.0 <= bounds.width() <= 3e9
      and 0.0 <= bounds.height() <= 3e9
      and (bounds.width() >= 1e-5 or bounds.height() >= 1e-5)
      and (bounds.width() <= 0.0 or differ_along(points, :x))
      and (bounds.height() <= 0.0 or differ_along(points, :y))
  }

  if bounds.width() / F64(pane.width) >= bounds.height() / F64(pane.height) { :x } else { :y }
}

// A length that's spread doesn't round to a share of nothing, so one of nothing can't tie with it.
proof fn wider_share_is_real(length: F64, other: F64, pixels: Pixels, other_pixels: Pixels) {
  require pixels >= 1, other_pixels >= 1

  claim if length == 0.0 and 1e-5 <= other <= 3e9 {
    length / F64(pixels) < other / F64(other_pixels)
  }
}

// With more than two views, following the players would leave slivers. This keeps panes wide.
fn shapely_axis(area: Rect) -> Axis {
  if area.width * 3 >= area.height * 4 { :x } else { :y }
}

fn divide(area: Rect, spots: [Spot], axis: Axis) -> List<Tile> {
  require 1 <= spots.size <= area.most_panes()
  decreases spots.size

  claim result.size == spots.size
  claim every each in result {
    each.pane.width <= area.width and each.pane.height <= area.height
  }

  claim every x: Int, y: Int {
    result.count(each => has_pixel(each.pane, x, y)) == Int(has_pixel(area, x, y))
  }

  if spots.size == 1 { return [Tile { view: spots[0].view, pane: area }] }

  in_order = spots.sorted_by(spot => spot.center.along(axis))
  half = spots.size / 2
  (first, second) = cut(area, axis, half, spots.size)
  divide(first, in_order[..half], shapely_axis(first))
    + divide(second, in_order[half..], shapely_axis(second))
}

// Cuts the area in two, and gives the first part `share` of its `total` shares.
fn cut(area: Rect, axis: Axis, share: Int, total: Int) -> (Rect, Rect) {
  require 0 < share < total <= area.most_panes()

  claim result.0.most_panes() >= share and result.1.most_panes() >= total - share

  match axis {
    :x => {
      width = area.width * share / total
      (Rect { ..area, width }, Rect { ..area, x: area.x + width, width: area.width - width })
    }
    :y => {
      height = area.height * share / total
      (Rect { ..area, height }, Rect { ..area, y: area.y + height, height: area.height - height })
    }
  }
}
