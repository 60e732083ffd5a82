// Makes room in a shot for players who are jumping.

import ./geometry { Bounds, Vec }
import ./settings { Settings }
import ./shot { Shot, rounding_allowance, scale_within }
import ./tiling { Rect }
import ./track { Track }

pub type Headroom {
  // The box around the real positions of all the view's players.
  pub readonly positions: Bounds,
  // The box around the points that are to be shown above the jumpers.
  overhead: Bounds,
  height: F64,
}

// It's none if nobody's in a jump.
pub fn Headroom.of(tracks: [Track], settings: Settings) -> Headroom? {
  height = settings.margin / 2.0
  jumpers = tracks.filter(track => track.stance.phase == :jump)
  if jumpers.is_empty() { return none }

  Headroom {
    positions: Bounds.around(tracks.map(track => track.position)),
    overhead: Bounds.around(jumpers.map(track => track.position.minus(Vec { x: 0.0, y: height }))),
    height,
  }
}

// This allows for rounding, since a jump may fill the picture exactly.
pub fn Headroom.is_shown(self, shot: Shot, pane: Rect) -> Bool {
  shot.seen(pane).padded(rounding_allowance(shot.scale)).has_all(@positions.union(@overhead))
}

// Moves and zooms out by the least that shows the jumpers and their headroom, and still shows as
// much of `subject` as the shot did. If it can't zoom out that far, the subject gives way.
pub fn Headroom.added_to(
  self,
  shot: Shot,
  subject: Bounds,
  edges: Bounds?,
  pane: Rect,
  settings: Settings,
) -> Shot {
  if @is_shown(shot, pane) { return shot }

  jumps = @positions.union(if edges is some(room) { @overhead.clipped_to(room) } else { @overhead })
  wanted = subject.clipped_to(shot.seen(pane)).union(jumps)
  scale = settings.limit_scale(max(shot.scale, scale_within(edges, @positions, wanted, pane)))

  // The margin below only gives way until the lowest player has no more space than the highest.
  spaced = @positions.padded(@height).clipped_to(subject.union(jumps))
  needed = Bounds {
    min: Vec { x: wanted.min.x, y: spaced.min.y },
    max: Vec { x: wanted.max.x, y: spaced.max.y },
  }

  moved = Shot { ..shot, scale }.panned_to(wanted, pane).panned_to(needed, pane)
  if edges is some(room) { moved.inside(room, pane) } else { moved }
}
