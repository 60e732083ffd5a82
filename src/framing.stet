// Chooses the shot that a view should come to rest on.

import ./geometry { Bounds, Vec }
import ./headroom { Headroom }
import ./indoors { Indoors }
import ./scene { Scene }
import ./settings { Settings }
import ./shot { Shot, rounding_allowance }
import ./subject { Subject }
import ./tiling { Rect }
import ./track { Track }

// A shot, and the edges that it was kept to. There are none if a player is in no room.
pub data Framing { shot: Shot, edges: Bounds? }

// Holding the players matters most, then the room's edges, then headroom, and then what's ahead or
// nearby.
pub fn frame(tracks: [Track], pane: Rect, scene: Scene, settings: Settings) -> Framing {
  require not tracks.is_empty()

  // This knows nothing of any jumps, so one that it has room for can't move the view.
  subject = Subject.of(tracks, scene.interests, settings)
  steady = kept_to_rooms(subject, tracks, scene.rooms, pane, settings)
  headroom = Headroom.of(tracks, settings) else return steady

  // A player who stood just outside that shot had dragged the view, which mustn't slide back now.
  shot = steady.shot.showing(Bounds.around(tracks.map(track => drag_point(track))), pane)
  if headroom.is_shown(shot, pane) { return Framing { ..steady, shot } }

  kept_to_rooms(Subject { ..subject, headroom }, tracks, scene.rooms, pane, settings)
}

// The point that keeps a view dragged during a jump. It's the player's shadow, unless a stay has
// settled them in another room.
fn drag_point(track: Track) -> Vec {
  if track.presence.has_left_shadow { track.position } else { track.stance.shadow }
}

// Shows the subject within the edges of its players' rooms, unless one of them is in no room.
fn kept_to_rooms(
  subject: Subject,
  tracks: [Track],
  rooms: [Bounds],
  pane: Rect,
  settings: Settings,
) -> Framing {
  require not tracks.is_empty()

  indoors = Indoors.of(tracks, subject, rooms, settings)
    else return Framing { shot: subject.shot(none, pane, settings), edges: none }

  pulled = Framing.of(subject, indoors, pane, settings)
  without_outward_pull(pulled, subject, indoors, pane, settings) else pulled
}

fn Framing.of(subject: Subject, indoors: Indoors, pane: Rect, settings: Settings) -> Framing {
  edges = indoors.edges_for(subject, pane, settings)
  Framing { shot: subject.shot(edges, pane, settings), edges }
}

// Rule 13 in NOTES.md. If points of interest have left more of the picture outside the rooms, this
// returns the framing that ignores them all.
fn without_outward_pull(
  pulled: Framing,
  subject: Subject,
  indoors: Indoors,
  pane: Rect,
  settings: Settings,
) -> Framing? {
  // A single room's edges already stop a pull. Those of several may have corners that are in none.
  if indoors.is_one_room() or not subject.is_pulled() { return none }

  // Without the allowance, a pull along a wall would be lost.
  allowance = rounding_allowance(1.0) / F64(max(pane.width, pane.height))
  outside = indoors.share_outdoors(pulled.shot, pane) - allowance
  if outside <= 0.0 { return none }

  plain = Framing.of(subject.without_interests(), indoors, pane, settings)
  if outside <= indoors.share_outdoors(plain.shot, pane) { none } else { plain }
}
