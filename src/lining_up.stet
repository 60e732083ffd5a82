// Lines views up before they merge, so that nobody leaps across the screen.

import ./framing { frame }
import ./geometry { Bounds }
import ./headroom { Headroom }
import ./scene { Scene }
import ./settings { Settings }
import ./shot { Shot, scale_to_fill, scale_to_show }
import ./subject { shadows_of, with_margins }
import ./tiling { Rect }
import ./track { Track }

// For a view that's about to merge, returns its part of the shot that the merged view will have.
// The pictures then already line up when the line between them goes. If its own players would be
// far outside that part, it stays on them, and only matches the zoom.
pub fn lined_up_shot(
  own: [Track],
  pane: Rect,
  all: [Track],
  merged_pane: Rect,
  scene: Scene,
  settings: Settings,
) -> Shot {
  require not own.is_empty(), not all.is_empty()

  merged = frame(all, merged_pane, scene, settings)

  // This pane may reach beyond the merged one, where that shot would go on past the room's edges.
  edges = merged.edges.map(room => room.union(merged.shot.seen(merged_pane)))
  players = shadows_of(own)
  lined_up = kept_to(merged.shot.under(merged_pane, pane), edges, players, pane, settings)
  shot = lined_up.showing(players, pane)
  if shot.center.distance_to(lined_up.center) <= settings.margin {
    return with_headroom(shot, own, edges, pane, settings)
  }

  zoomed = Shot { ..frame(own, pane, scene, settings).shot, scale: lined_up.scale }
  kept = if merged.edges is some(room) { zoomed.inside(room, pane) } else { zoomed }
  with_headroom(kept, own, merged.edges, pane, settings)
}

fn with_headroom(
  shot: Shot,
  tracks: [Track],
  edges: Bounds?,
  pane: Rect,
  settings: Settings,
) -> Shot {
  require not tracks.is_empty()

  headroom = Headroom.of(tracks, settings) else return shot
  headroom.added_to(shot, with_margins(tracks, settings), edges, pane, settings)
}

// Zooms and moves by the least that leaves the pane inside the edges, and large enough for the
// players. Zooming out for them afterward would cross the edges again.
fn kept_to(shot: Shot, edges: Bounds?, players: Bounds, pane: Rect, settings: Settings) -> Shot {
  room = edges else return shot
  scale = max(min(shot.scale, scale_to_fill(room, pane)), scale_to_show(players, pane))
  Shot { ..shot, scale: settings.limit_scale(scale) }.inside(room, pane)
}
