// The part of the world that a pane shows.

import ./geometry { Bounds, Vec }
import ./tiling { Rect }

// `scale` is in units for each pixel, the inverse of a zoom.
pub data Shot { center: Vec, scale: F64 }

// The least scale at which the pane shows all of the bounds.
pub fn scale_to_show(bounds: Bounds, pane: Rect) -> F64 {
  max(bounds.width() / F64(pane.width), bounds.height() / F64(pane.height))
}
