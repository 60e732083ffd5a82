// Chooses the shot that a view should come to rest on.

import ./geometry { Bounds }
import ./settings { Settings }
import ./shot { Shot, scale_to_show }
import ./tiling { Rect }
import ./track { Track }

pub fn frame(tracks: [Track], pane: Rect, settings: Settings) -> Shot {
  require not tracks.is_empty()

  players = Bounds.around(tracks.map(track => track.anchor)).padded(settings.margin)
  ahead = Bounds.around(tracks.map(track => track.ahead())).padded(settings.margin)
  scale = scale_to_show(players.union(ahead), pane)
    .clamp(1.0 / settings.max_zoom, 1.0 / settings.min_zoom)
  Shot { center: ahead.center(), scale }.panned_to(players, pane)
}

// For a view that's about to merge, returns its part of the shot that the merged view will have.
// The pictures then already line up when the line between them goes. If its own players would be
// far outside that part, it stays on them, and only matches the zoom.
pub fn frame_before_merge(
  own: [Track],
  pane: Rect,
  all: [Track],
  merged_pane: Rect,
  settings: Settings,
) -> Shot {
  require not own.is_empty(), not all.is_empty()

  lined_up = frame(all, merged_pane, settings).under(merged_pane, pane)
  shot = lined_up.showing(Bounds.around(own.map(track => track.position)), pane)
  if shot.center.distance_to(lined_up.center) <= settings.margin { return shot }
  Shot { ..frame(own, pane, settings), scale: lined_up.scale }
}
