// Chooses the edges to keep a view within, among the rooms that its players are in or between.

import ./geometry { Axis, Bounds }
import ./rooms { boxes_inside, share_outside }
import ./settings { Settings }
import ./shot { Shot }
import ./subject { Subject }
import ./tiling { Rect }
import ./track { Track }

// The rooms that a view goes by.
pub type Indoors {
  // All of the scene's rooms.
  rooms: [Bounds],
  // Those that the players count as in.
  own: List<Bounds>,
  // The box around the players' footholds in those.
  footholds: Bounds,
  // The box around their rooms, whose walls are as far as the players' margins have to reach.
  around: Bounds,
  // The rooms that lie between the players, and the box around all of these.
  between: List<Bounds>,
  extent: Bounds,
}

// It's none if one of the players counts as in no room.
pub fn Indoors.of(
  tracks: [Track],
  subject: Subject,
  rooms: [Bounds],
  settings: Settings,
) -> Indoors? {
  require not tracks.is_empty()

  var own = List<Bounds>()
  for track in tracks { own.push_unique(try track.presence.room) }

  footholds = Bounds.around(tracks.map(track => track.foothold(settings.dead_zone)))
  around = footholds.union_all(own)

  // If they're all in one room, nothing is between them.
  if own.size == 1 {
    return Indoors { rooms, own, footholds, around, between: [], extent: around }
  }

  spread = if subject.headroom is some(jumps) {
    footholds.union(jumps.positions)
  } else {
    footholds
  }

  between = rooms.filter(room => {
    room.touches(spread) and Axis.all.all(axis => is_between(room, spread, around, axis))
  })

  Indoors { rooms, own, footholds, around, extent: around.union_all(between), between }
}

// A room that touches the box around the players has to reach into it. But if they're in line with
// each other, as on its floor, it only has to be on the same side as their own rooms.
fn is_between(room: Bounds, spread: Bounds, around: Bounds, axis: Axis) -> Bool {
  are_in_line = spread.min.along(axis) == spread.max.along(axis)
  room.overlaps_along(if are_in_line { around } else { spread }, axis)
}

pub fn Indoors.is_one_room(self) -> Bool { @own.size == 1 }

pub fn Indoors.share_outdoors(self, shot: Shot, pane: Rect) -> F64 {
  share_outside(shot.seen(pane), @own + @between)
}

// Chooses the box to keep a view in: one inside the players' rooms, or else inside those and the
// rooms between them. It only stretches a box for the margins if all need that. The box around the
// rooms may have corners that are in none of them, so it's the last resort.
pub fn Indoors.edges_for(self, subject: Subject, pane: Rect, settings: Settings) -> Bounds {
  if @is_one_room() { return @around }

  best = @find_box_with(@footholds, subject, pane, settings)
  if best is some(choice) and not choice.is_stretched { return choice.edges }

  // With a small margin, a foothold can lie beyond all that the view has to show, and rule out
  // every box that would do.
  core = @footholds.clipped_to(subject.held())
  if core != @footholds
      and @find_box_with(core, subject, pane, settings) is some(choice)
      and not choice.is_stretched {
    return choice.edges
  }

  if best is some(choice) { return choice.edges }

  // A view that's larger than the box around its own rooms spills toward those between them.
  spilled = subject.shot(@around, pane, settings).inside(@extent, pane).seen(pane)
  @around.union(spilled.clipped_to(@extent))
}

// Edges that can fill the view. They're a box inside the rooms, which may have been stretched for
// the margins. `change` is how far they move the view.
type Choice { edges: Bounds, is_stretched: Bool, change: F64 }

// Searches the rooms for a box that has all of `core`, and tries the players' own rooms first.
fn Indoors.find_box_with(
  self,
  core: Bounds,
  subject: Subject,
  pane: Rect,
  settings: Settings,
) -> Choice? {
  in_own = @least_change(boxes_inside(@own, core), @around, subject, pane, settings)
  if in_own is some(choice) and not choice.is_stretched { return choice }

  reached = subject.held().union(core)
  nearby = @rooms.filter(room => room.touches(reached)).map(room => room.clipped_to(@around))
  beyond = @between.filter(room => not @around.has_all(room))
  var boxes = boxes_inside(nearby + beyond, core)

  // A larger box takes in more of the margins, and may be too narrow for a view that shows those.
  boxes.append(boxes.filter(box => not @around.has_all(box)).map(box => box.clipped_to(@around)))
  @least_change(boxes, @extent, subject, pane, settings)
}

// Of the boxes that can fill the view, takes the one whose shot is most like that in `loose_edges`.
fn Indoors.least_change(
  self,
  boxes: [Bounds],
  loose_edges: Bounds,
  subject: Subject,
  pane: Rect,
  settings: Settings,
) -> Choice? {
  needed = subject.held().clipped_to(@around)
  loose = subject.shot(loose_edges, pane, settings).seen(pane)
  choices = boxes.filter_map(box => {
    edges = box.union(needed)
    shot = subject.shot(edges, pane, settings)
    if not shot.is_inside(edges, pane) { return none }

    seen = shot.seen(pane)
    change = seen.min.distance_to(loose.min) + seen.max.distance_to(loose.max)
    Choice { edges, is_stretched: edges != box, change }
  })

  choices.min_by(choice => (choice.is_stretched, choice.change))
}
