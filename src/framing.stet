// Chooses the shot that a view should come to rest on.

import ./geometry { Bounds, Vec }
import ./settings { Settings }
import ./shot { Shot, scale_to_show }
import ./tiling { Rect }

pub fn frame(positions: [Vec], pane: Rect, settings: Settings) -> Shot {
  require not positions.is_empty()

  wanted = Bounds.around(positions).padded(settings.margin)
  scale = scale_to_show(wanted, pane).clamp(1.0 / settings.max_zoom, 1.0 / settings.min_zoom)
  Shot { center: wanted.center(), scale }
}
