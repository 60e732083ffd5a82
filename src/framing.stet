// Chooses the shot that a view should come to rest on.

import ./geometry { Bounds }
import ./scene { Scene }
import ./settings { Settings }
import ./shot { Shot, scale_to_fill, scale_to_show }
import ./tiling { Rect }
import ./track { Track }

// Holding the players matters most, then the room's edges, and then what's ahead.
pub fn frame(tracks: [Track], pane: Rect, scene: Scene, settings: Settings) -> Shot {
  require not tracks.is_empty()

  players = Bounds.around(tracks.map(track => track.anchor)).padded(settings.margin)
  ahead = Bounds.around(tracks.map(track => track.ahead())).padded(settings.margin)
  rooms = rooms_of(tracks, scene)

  var scale = scale_to_show(players.union(ahead), pane)
  if rooms is some(room) {
    scale =
      max(min(scale, scale_to_fill(room, pane)), scale_to_show(players.clipped_to(room), pane))
  }

  shot =
    Shot { center: ahead.center(), scale: settings.limit_scale(scale) }.panned_to(players, pane)
  if rooms is some(room) { shot.inside(room, pane) } else { shot }
}

fn rooms_of(tracks: [Track], scene: Scene) -> Bounds? {
  scene.rooms_around(tracks.map(track => track.last_stride))
}

// For a view that's about to merge, returns its part of the shot that the merged view will have.
// The pictures then already line up when the line between them goes. If its own players would be
// far outside that part, it stays on them, and only matches the zoom.
pub fn frame_before_merge(
  own: [Track],
  pane: Rect,
  all: [Track],
  merged_pane: Rect,
  scene: Scene,
  settings: Settings,
) -> Shot {
  require not own.is_empty(), not all.is_empty()

  lined_up = frame(all, merged_pane, scene, settings).under(merged_pane, pane)
  shot = lined_up.showing(Bounds.around(own.map(track => track.position)), pane)
  if shot.center.distance_to(lined_up.center) <= settings.margin { return shot }

  zoomed = Shot { ..frame(own, pane, scene, settings), scale: lined_up.scale }
  if rooms_of(all, scene) is some(room) { zoomed.inside(room, pane) } else { zoomed }
}
