// Chooses the shot that a view should come to rest on.

import ./geometry { Axis, Bounds }
import ./headroom { Headroom }
import ./interests { worth_seeing }
import ./rooms { boxes_inside, share_outside }
import ./scene { Scene }
import ./settings { Settings }
import ./shot { Shot, scale_within }
import ./tiling { Rect }
import ./track { Track }

// What a view is to show, with the margins: its players' shadows, what's ahead of them, and that
// with what's nearby. The headroom is only there once a jump is known to need it.
type Subject { players: Bounds, ahead: Bounds, wanted: Bounds, headroom: Headroom? = none }

// A shot, and the edges that it was kept to. There are none if a player is in no room.
pub data Framing { shot: Shot, edges: Bounds? }

// Holding the players matters most, then the room's edges, then headroom, and then what's ahead or
// nearby.
pub fn frame(tracks: [Track], pane: Rect, scene: Scene, settings: Settings) -> Framing {
  require not tracks.is_empty()

  ahead = Bounds.around(tracks.map(track => track.ahead()))
  subject = Subject {
    players: with_margins(tracks, settings),
    ahead: ahead.padded(settings.margin),
    wanted: worth_seeing(ahead, tracks, scene.interests).padded(settings.margin),
  }

  // This knows nothing of any jumps, so one that it has room for can't move the view.
  steady = subject.framed(tracks, pane, scene, settings)
  headroom = Headroom.of(tracks, settings) else return steady

  // A player who stood just outside that shot had dragged the view, which mustn't slide back now.
  footings = tracks.map(track => if track.presence.has_left_shadow {
    track.position
  } else {
    track.stance.shadow
  })

  shot = steady.shot.showing(Bounds.around(footings), pane)
  if headroom.is_shown(shot, pane) { return Framing { ..steady, shot } }

  Subject { ..subject, headroom }.framed(tracks, pane, scene, settings)
}

pub fn with_margins(tracks: [Track], settings: Settings) -> Bounds {
  require not tracks.is_empty()

  // A margin that's less than the dead zone doesn't reach to where a shadow really is.
  anchors = Bounds.around(tracks.map(track => track.anchor))
  anchors.padded(settings.margin).union(shadows_of(tracks))
}

fn Subject.framed(self, tracks: [Track], pane: Rect, scene: Scene, settings: Settings) -> Framing {
  require not tracks.is_empty()

  own = rooms_of(tracks) else return Framing { shot: @shot(none, pane, settings), edges: none }
  strides = Bounds.around(tracks.map(track => track.foothold(settings.dead_zone)))
  spread = if @headroom is some(headroom) { strides.union(headroom.positions) } else { strides }
  rooms = Indoors.of(own, strides, spread, scene.rooms)
  pulled = @framed_in(rooms, scene.rooms, pane, settings)

  // A single room's edges already stop a pull. Those of several may have corners that are in none.
  if rooms.own.size == 1 or @wanted == @ahead { return pulled }

  // A hundredth of a pixel is allowed for rounding, so that a pull along a wall isn't lost.
  outside = rooms.share_outdoors(pulled.shot, pane) - 0.01 / F64(max(pane.width, pane.height))
  if outside <= 0.0 { return pulled }

  plain = Subject { ..self, wanted: @ahead }.framed_in(rooms, scene.rooms, pane, settings)
  if outside <= rooms.share_outdoors(plain.shot, pane) { pulled } else { plain }
}

fn Subject.framed_in(
  self,
  rooms: Indoors,
  level: [Bounds],
  pane: Rect,
  settings: Settings,
) -> Framing {
  edges = @edges_in(rooms, level, pane, settings)
  Framing { shot: @shot(edges, pane, settings), edges }
}

// Returns the rooms that the players count as in, once each, or none if one of them is in no room.
fn rooms_of(tracks: [Track]) -> List<Bounds>? {
  var rooms = List<Bounds>()
  for track in tracks { rooms.push_unique(try track.presence.room) }
  rooms
}

pub fn shadows_of(tracks: [Track]) -> Bounds {
  require not tracks.is_empty()

  Bounds.around(tracks.map(track => track.stance.shadow))
}

// The shadows with their margins, and the real positions.
fn Subject.held(self) -> Bounds {
  if @headroom is some(headroom) { @players.union(headroom.positions) } else { @players }
}

fn Subject.shot(self, edges: Bounds?, pane: Rect, settings: Settings) -> Shot {
  all = @players.union(@wanted)
  scale = settings.limit_scale(scale_within(edges, @players, all, pane))
  loose = Shot { center: @wanted.center(), scale }.panned_to(@players, pane)
  shot = if edges is some(room) { loose.inside(room, pane) } else { loose }
  if @headroom is some(headroom) {
    headroom.added_to(shot, all, edges, pane, settings)
  } else {
    shot
  }
}

// The rooms that a view goes by.
type Indoors {
  own: List<Bounds>,
  // The box around the players' footholds in those.
  strides: Bounds,
  // The box around their rooms, whose walls are as far as the players' margins have to reach.
  around: Bounds,
  // The rooms that lie between the players, and the box around all of these.
  between: List<Bounds>,
  extent: Bounds,
}

// `spread` is the box around the players. If they're all in one room, nothing is between them.
fn Indoors.of(take own: List<Bounds>, strides: Bounds, spread: Bounds, level: [Bounds]) -> Indoors {
  around = strides.union_all(own)
  if own.size == 1 {
    return Indoors { own, strides, around, between: [], extent: around }
  }

  between = level.filter(room => {
    room.touches(spread) and Axis.all.all(axis => is_between(room, spread, around, axis))
  })

  Indoors { own, strides, around, extent: around.union_all(between), between }
}

// A room that touches the players' spread has to reach into it. But if they're level with each
// other, as on its floor, it only has to be on the same side as their own rooms.
fn is_between(room: Bounds, spread: Bounds, around: Bounds, axis: Axis) -> Bool {
  are_level = spread.min.along(axis) == spread.max.along(axis)
  room.overlaps_along(if are_level { around } else { spread }, axis)
}

fn Indoors.share_outdoors(self, shot: Shot, pane: Rect) -> F64 {
  share_outside(shot.seen(pane), @own + @between)
}

// Chooses the box to keep a view in: one inside the players' rooms, or else inside those and the
// rooms between them. It only stretches a box for the margins if all need that. The box around the
// rooms may have corners that are in none of them, so it's the last resort.
fn Subject.edges_in(
  self,
  rooms: Indoors,
  level: [Bounds],
  pane: Rect,
  settings: Settings,
) -> Bounds {
  if rooms.own.size == 1 { return rooms.around }

  strides = rooms.strides
  best = @best_around(strides, rooms, level, pane, settings)
  if best is some(choice) and not choice.is_stretched { return choice.edges }

  // With a small margin, a stride can lie beyond all that the view has to show, and rule out every
  // box that would do.
  core = strides.clipped_to(@held())
  if core != strides
      and @best_around(core, rooms, level, pane, settings) is some(choice)
      and not choice.is_stretched {
    return choice.edges
  }

  if best is some(choice) { return choice.edges }

  // A view that's larger than the box around its own rooms spills toward those between them.
  spilled = @shot(rooms.around, pane, settings).inside(rooms.extent, pane).seen(pane)
  rooms.around.union(spilled.clipped_to(rooms.extent))
}

// Chooses among the boxes that have all of `core`, and tries the players' own rooms first.
fn Subject.best_around(
  self,
  core: Bounds,
  rooms: Indoors,
  level: [Bounds],
  pane: Rect,
  settings: Settings,
) -> Choice? {
  around = rooms.around
  own = @best_of(boxes_inside(rooms.own, core), around, around, pane, settings)
  if own is some(choice) and not choice.is_stretched { return choice }

  reached = @held().union(core)
  nearby = level.filter(room => room.touches(reached)).map(room => room.clipped_to(around))
  beyond = rooms.between.filter(room => not around.has_all(room))
  var boxes = boxes_inside(nearby + beyond, core)

  // A larger box takes in more of the margins, and may be too narrow for a view that shows those.
  boxes.append(boxes.filter(box => not around.has_all(box)).map(box => box.clipped_to(around)))
  @best_of(boxes, around, rooms.extent, pane, settings)
}

// Of the boxes that can fill the view, takes the one whose shot is most like that in `extent`.
fn Subject.best_of(
  self,
  boxes: [Bounds],
  around: Bounds,
  extent: Bounds,
  pane: Rect,
  settings: Settings,
) -> Choice? {
  needed = @held().clipped_to(around)
  loose = @shot(extent, pane, settings).seen(pane)
  choices = boxes.filter_map(box => {
    edges = box.union(needed)
    shot = @shot(edges, pane, settings)
    if not shot.is_inside(edges, pane) { return none }

    seen = shot.seen(pane)
    change = seen.min.distance_to(loose.min) + seen.max.distance_to(loose.max)
    Choice { edges, is_stretched: edges != box, change }
  })

  choices.min_by(choice => (choice.is_stretched, choice.change))
}

type Choice { edges: Bounds, is_stretched: Bool, change: F64 }
