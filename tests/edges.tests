// Judges a resting view by rule 6 in NOTES.md. It searches for a better view by brute force, and
// shares no logic with the camera.

import /camera { View }
import /src/geometry { Bounds, Vec }
import /src/settings { Settings }

// A box's extent on one axis.
type Span { from: F64, to: F64 }
type Area { x: Span, y: Span }

fn Span.size(self) -> F64 { @to - @from }
fn Span.middle(self) -> F64 { (@from + @to) / 2.0 }
fn Span.has(self, at: F64) -> Bool { @from <= at <= @to }
fn Area.has(self, x: F64, y: F64) -> Bool { @x.has(x) and @y.has(y) }

fn area_of(room: Bounds) -> Area {
  Area {
    x: Span { from: room.min.x, to: room.max.x },
    y: Span { from: room.min.y, to: room.max.y },
  }
}

// Cuts the span at each wall.
fn pieces(span: Span, rooms: [Span]) -> List<Span> {
  walls = rooms.flat_map(room => [room.from, room.to]).filter(at => span.has(at))
  cuts = (walls + [span.from, span.to]).sorted_by(at => at)
  List.filled_by(cuts.size - 1, index => Span { from: cuts[index], to: cuts[index + 1] })
}

fn is_indoors(area: Area, rooms: [Area]) -> Bool {
  ys = pieces(area.y, rooms.map(room => room.y))
  pieces(area.x, rooms.map(room => room.x))
    .all(x => ys.all(y => rooms.any(room => room.has(x.middle(), y.middle()))))
}

// The players and the space around them, as far as the rooms' outermost walls.
fn needed(players: [F64], space: F64, rooms: [Span]) -> Span {
  first = players.min() else panic("there's a player")
  last = players.max() else panic("there's a player")
  first_wall = rooms.map(room => room.from).min() else panic("there's a room")
  last_wall = rooms.map(room => room.to).max() else panic("there's a room")
  Span { from: max(first - space, first_wall), to: min(last + space, last_wall) }
}

// Any view can slide back until it meets a wall or would lose something, so only those are tried.
fn placings(size: F64, needed: Span, rooms: [Span]) -> List<Span> {
  at_walls = rooms.map(room => Span { from: room.from, to: room.from + size })
  (at_walls + [Span { from: needed.to - size, to: needed.to }]).filter(
    span => span.from <= needed.from and needed.to <= span.to
  )
}

// Whether some view in this pane shows the players, their margins and nothing outside the rooms.
fn could_be_indoors(view: View, players: [Vec], rooms: [Area], settings: Settings) -> Bool {
  (rooms_x, rooms_y) = (rooms.map(room => room.x), rooms.map(room => room.y))
  (width, height) = (F64(view.rect.width), F64(view.rect.height))

  // The camera may take a player to be anywhere in their dead zone.
  x = needed(players.map(player => player.x), settings.margin + settings.dead_zone.x, rooms_x)
  y = needed(players.map(player => player.y), settings.margin + settings.dead_zone.y, rooms_y)
  zoom = min(settings.max_zoom, min(width / x.size(), height / y.size()))
  if zoom < settings.min_zoom { return false }

  // It's a little too large, so that rounding doesn't make it lose a margin.
  lefts = placings((width + 0.001) / zoom, x, rooms_x)
  tops = placings((height + 0.001) / zoom, y, rooms_y)
  lefts.any(across => tops.any(down => is_indoors(Area { x: across, y: down }, rooms)))
}

fn extent(stops: [F64]) -> Span {
  Span {
    from: stops.min() else panic("there's a stop"),
    to: stops.max() else panic("there's a stop"),
  }
}

// If the players are all exactly on its edge, it goes by which side their own rooms are on.
fn Span.is_between(self, players: [F64], own: [Span]) -> Bool {
  on_edge = players.all(at => at == @from) or players.all(at => at == @to)
  stops = if on_edge { own.flat_map(room => [room.from, room.to]) } else { players }
  stops.any(at => at > @from) and stops.any(at => at < @to)
}

// Returns the part that's within the rooms' outermost walls.
fn Span.within(self, rooms: [Span]) -> Span {
  walls = extent(rooms.flat_map(room => [room.from, room.to]))
  Span { from: max(@from, walls.from), to: min(@to, walls.to) }
}

// The room that each player stands in. It's none if one of them is outdoors.
fn own_rooms(players: [Vec], outlines: [Bounds]) -> List<Area>? {
  var rooms = List<Area>()
  for player in players {
    around = outlines.map(area_of).filter(room => room.has(player.x, player.y))
    from_left = around.sorted_by(room => (room.x.from, room.y.from, room.x.to))
    rooms.push(try from_left.min_by(room => room.x.size() * room.y.size()))
  }

  rooms
}

// Players who are all in one room have nothing between them.
fn passages_between(players: [Vec], own: [Area], outlines: [Bounds]) -> List<Area> {
  if own.all(room => room == own[0]) { return [] }

  (xs, ys) = (players.map(player => player.x), players.map(player => player.y))
  (own_xs, own_ys) = (own.map(room => room.x), own.map(room => room.y))
  outlines.map(area_of)
    .filter(room => room.x.is_between(xs, own_xs) and room.y.is_between(ys, own_ys))
}

// What a resting view shows, less some pixels at each edge.
fn area_seen(view: View, trimmed: F64) -> Area {
  across = (F64(view.rect.width) / 2.0 - trimmed) / view.zoom
  down = (F64(view.rect.height) / 2.0 - trimmed) / view.zoom
  center = view.resting_center
  Area {
    x: Span { from: center.x - across, to: center.x + across },
    y: Span { from: center.y - down, to: center.y + down },
  }
}

pub fn expect_inside_rooms(
  view: View,
  players: [Vec],
  shadows: [Vec],
  outlines: [Bounds],
  settings: Settings,
) {
  rooms = own_rooms(players, outlines) else return
  passages = passages_between(players, rooms, outlines)

  // Margins end at the outermost walls, so a view may fit in these and not in the whole passages.
  near_parts = passages.map(room => Area {
    x: room.x.within(rooms.map(own => own.x)),
    y: room.y.within(rooms.map(own => own.y)),
  })

  seen = area_seen(view, 0.02)
  held = players + shadows
  if could_be_indoors(view, held, rooms, settings) {
    expect is_indoors(seen, rooms)
  } else if could_be_indoors(view, held, rooms + passages, settings)
      or could_be_indoors(view, held, rooms + near_parts, settings) {
    expect is_indoors(seen, outlines.map(area_of))
  }
}

// The share of a view that's outside its rooms. It's none if one of its players is outdoors.
pub fn share_outdoors(view: View, players: [Vec], outlines: [Bounds]) -> F64? {
  own = try own_rooms(players, outlines)
  rooms = own + passages_between(players, own, outlines)
  seen = area_seen(view, 0.0)
  var outdoors = 0.0
  for x in pieces(seen.x, rooms.map(room => room.x)) {
    for y in pieces(seen.y, rooms.map(room => room.y)) {
      if not rooms.any(room => room.has(x.middle(), y.middle())) { outdoors += x.size() * y.size() }
    }
  }

  outdoors / (seen.x.size() * seen.y.size())
}
