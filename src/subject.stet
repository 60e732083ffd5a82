// What a view is to show, and the shot that shows it within some edges.

import ./geometry { Bounds }
import ./headroom { Headroom }
import ./interests { worth_seeing }
import ./scene { Interest }
import ./settings { Settings }
import ./shot { Shot, scale_within }
import ./tiling { Rect }
import ./track { Track }

// Each box includes the margins.
pub data Subject {
  // The players' shadows.
  players: Bounds,
  // Where they're heading.
  ahead: Bounds,
  // That, stretched toward any points of interest.
  wanted: Bounds,
  // This is only there once a jump is known to need it.
  headroom: Headroom? = none,
}

pub fn Subject.of(tracks: [Track], interests: [Interest], settings: Settings) -> Subject {
  require not tracks.is_empty()

  ahead = Bounds.around(tracks.map(track => track.ahead()))
  Subject {
    players: with_margins(tracks, settings),
    ahead: ahead.padded(settings.margin),
    wanted: worth_seeing(ahead, tracks, interests).padded(settings.margin),
  }
}

pub fn with_margins(tracks: [Track], settings: Settings) -> Bounds {
  require not tracks.is_empty()

  // A margin that's less than the dead zone doesn't reach to where a shadow really is.
  anchors = Bounds.around(tracks.map(track => track.anchor))
  anchors.padded(settings.margin).union(shadows_of(tracks))
}

pub fn shadows_of(tracks: [Track]) -> Bounds {
  require not tracks.is_empty()

  Bounds.around(tracks.map(track => track.stance.shadow))
}

pub fn Subject.is_pulled(self) -> Bool { @wanted != @ahead }
pub fn Subject.without_interests(self) -> Subject { Subject { ..self, wanted: @ahead } }

// What the view has to hold: the shadows with their margins, and the real positions.
pub fn Subject.held(self) -> Bounds {
  if @headroom is some(headroom) { @players.union(headroom.positions) } else { @players }
}

pub fn Subject.shot(self, edges: Bounds?, pane: Rect, settings: Settings) -> Shot {
  all = @players.union(@wanted)
  scale = settings.limit_scale(scale_within(edges, @players, all, pane))
  loose = Shot { center: @wanted.center(), scale }.panned_to(@players, pane)
  shot = if edges is some(room) { loose.inside(room, pane) } else { loose }
  if @headroom is some(headroom) {
    headroom.added_to(shot, all, edges, pane, settings)
  } else {
    shot
  }
}
