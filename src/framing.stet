// Chooses the shot that a view should come to rest on.

import ./geometry { Bounds }
import ./scene { Interest, Scene }
import ./settings { Settings }
import ./shot { Shot, scale_to_fill, scale_to_show }
import ./tiling { Rect }
import ./track { Track }

// Holding the players matters most, then the room's edges, and then what's ahead or nearby.
pub fn frame(tracks: [Track], pane: Rect, scene: Scene, settings: Settings) -> Shot {
  require not tracks.is_empty()

  players = Bounds.around(tracks.map(track => track.anchor)).padded(settings.margin)
  wanted = worth_seeing(tracks, scene.interests).padded(settings.margin)
  rooms = rooms_of(tracks, scene)

  var scale = scale_to_show(players.union(wanted), pane)
  if rooms is some(room) {
    scale =
      max(min(scale, scale_to_fill(room, pane)), scale_to_show(players.clipped_to(room), pane))
  }

  shot =
    Shot { center: wanted.center(), scale: settings.limit_scale(scale) }.panned_to(players, pane)
  if rooms is some(room) { shot.inside(room, pane) } else { shot }
}

// The box around where the players are heading, stretched toward each interest by its pull.
fn worth_seeing(tracks: [Track], interests: [Interest]) -> Bounds {
  require not tracks.is_empty()

  ahead = Bounds.around(tracks.map(track => track.ahead()))
  var stretched = ahead
  for interest in interests {
    edge = interest.position.kept_between(ahead.min, ahead.max)
    reached = edge.plus(interest.position.minus(edge).times(pull(interest, tracks)))
    stretched = stretched.union(Bounds.at(reached))
  }

  stretched
}

// From 0 to the interest's weight. It rises smoothly as the nearest player approaches.
fn pull(interest: Interest, tracks: [Track]) -> F64 {
  var distance = F64.infinity()
  for track in tracks {
    distance = min(distance, track.anchor.distance_to(interest.position))
  }

  if distance >= interest.radius { return 0.0 }

  nearness = min(2.0 * (1.0 - distance / interest.radius), 1.0)
  interest.weight * nearness * nearness * (3.0 - 2.0 * nearness)
}

fn rooms_of(tracks: [Track], scene: Scene) -> Bounds? {
  scene.rooms_around(tracks.map(track => track.last_stride))
}

// For a view that's about to merge, returns its part of the shot that the merged view will have.
// The pictures then already line up when the line between them goes. If its own players would be
// far outside that part, it stays on them, and only matches the zoom.
pub fn frame_before_merge(
  own: [Track],
  pane: Rect,
  all: [Track],
  merged_pane: Rect,
  scene: Scene,
  settings: Settings,
) -> Shot {
  require not own.is_empty(), not all.is_empty()

  lined_up = frame(all, merged_pane, scene, settings).under(merged_pane, pane)
  shot = lined_up.showing(Bounds.around(own.map(track => track.position)), pane)
  if shot.center.distance_to(lined_up.center) <= settings.margin { return shot }

  zoomed = Shot { ..frame(own, pane, scene, settings), scale: lined_up.scale }
  if rooms_of(all, scene) is some(room) { zoomed.inside(room, pane) } else { zoomed }
}
