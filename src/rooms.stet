// Finds the upright boxes that lie inside some rooms, taken together, and measures those that
// don't.

import ./geometry { Bounds, Vec }

// Each point of the box is in one of the rooms.
pub spec fn is_covered(box: Bounds, rooms: [Bounds]) -> Bool {
  every x: F64, y: F64 {
    if box.has(Vec { x, y }) {
      any room in rooms { room.has(Vec { x, y }) }
    }
  }
}

// Returns boxes that are inside the rooms and have all of `core`. Any other such box is inside one
// of these.
pub fn boxes_inside(rooms: [Bounds], core: Bounds) -> List<Bounds> {
  claim every box in result { is_covered(box, rooms) }

  var walls = rooms.flat_map(room => [room.min.x, room.max.x]).sorted_by(x => x)
  walls.dedup()
  from_top = rooms.sorted_by(room => room.min.y)

  // These are the boxes that end at the latest wall, one for each wall that they can start at.
  var growing = List<Bounds>(), boxes = List<Bounds>()
  for right in 1..walls.size {
    invariant every box in boxes { is_covered(box, from_top) }
    invariant every box in growing { is_covered(box, from_top) and box.max.x == walls[right - 1] }

    column = column_inside(from_top, walls[right - 1], walls[right], core) else {
      growing.clear()
      continue
    }

    prove every box in growing { is_covered(joined(box, column), from_top) } by {
      joined_is_covered(box, column, from_top)
    }

    growing = growing.map(box => joined(box, column))
    if column.min.x <= core.min.x { growing.push(column) }
    if column.max.x >= core.max.x { boxes.extend(growing) }
  }

  prove every room in from_top {
    any other in rooms { identical(room, other) }
  }

  boxes
}

// Returns the tallest box from `left` to `right` that's inside the rooms, if it's as high and as
// low as `core`. The rooms are in order of their ceilings, and have no wall between those two.
fn column_inside(from_top: [Bounds], left: F64, right: F64, core: Bounds) -> Bounds? {
  claim if result is some(found) { is_column(found, from_top, left, right) }

  var column: Bounds? = none
  for room in from_top {
    invariant if column is some(found) { is_column(found, from_top, left, right) }

    if not (room.min.x <= left and right <= room.max.x) { continue }

    part = Bounds { min: Vec { x: left, y: room.min.y }, max: Vec { x: right, y: room.max.y } }
    if column is some(above) and part.min.y <= above.max.y {
      if part.max.y > above.max.y { column = Bounds { ..above, max: part.max } }
    } else if part.min.y <= core.min.y {
      column = part
    }
  }

  if column is some(found) and found.max.y >= core.max.y { found } else { none }
}

// Returns the tallest box that spans two which are side by side, and is inside them.
fn joined(left: Bounds, right: Bounds) -> Bounds {
  Bounds {
    min: Vec { x: left.min.x, y: max(left.min.y, right.min.y) },
    max: Vec { x: right.max.x, y: min(left.max.y, right.max.y) },
  }
}

// How much of the box's area is in none of the rooms, from 0 to 1.
pub fn share_outside(box: Bounds, rooms: [Bounds]) -> F64 {
  parts = rooms.map(room => room.clipped_to(box)).sorted_by(part => part.min.y)
  var walls = parts.flat_map(part => [part.min.x, part.max.x]).sorted_by(x => x)
  walls.dedup()

  var inside = 0.0
  for right in 1..walls.size {
    // Each part of this column counts from as far down as the earlier ones reach.
    var reached = box.min.y
    for part in parts {
      if part.min.x <= walls[right - 1] and walls[right] <= part.max.x and reached < part.max.y {
        inside += (walls[right] - walls[right - 1]) * (part.max.y - max(part.min.y, reached))
        reached = part.max.y
      }
    }
  }

  1.0 - inside / (box.width() * box.height())
}

spec fn is_column(box: Bounds, rooms: [Bounds], left: F64, right: F64) -> Bool {
  box.min.x == left and box.max.x == right and is_covered(box, rooms)
}

proof fn joined_is_covered(left: Bounds, right: Bounds, rooms: [Bounds]) {
  require is_covered(left, rooms), is_covered(right, rooms), left.max.x == right.min.x

  claim is_covered(joined(left, right), rooms)
}
