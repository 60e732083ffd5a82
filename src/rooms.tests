// Rooms here are on a grid of 4 by 4 cells, so a test can try every box.
type Line = Int where 0 <= it <= 4
type Cell = Int where 0 <= it < 4
type Plan = List<(Cell, Cell, Cell, Cell)> where it.size <= 6

fn box(left: Int, top: Int, right: Int, bottom: Int) -> Bounds {
  Bounds { min: Vec { x: F64(left), y: F64(top) }, max: Vec { x: F64(right), y: F64(bottom) } }
}

fn grid_boxes() -> List<Bounds> {
  var boxes = List<Bounds>()
  for left in 0..4 {
    for right in left + 1..=4 {
      for top in 0..4 {
        for bottom in top + 1..=4 { boxes.push(box(left, top, right, bottom)) }
      }
    }
  }

  boxes
}

fn has_only_cells_of(outline: Bounds, rooms: [Bounds]) -> Bool {
  middles = List.filled_by(16, cell => Vec { x: F64(cell % 4) + 0.5, y: F64(cell / 4) + 0.5 })
  middles.all(middle => not outline.has(middle) or rooms.any(room => room.has(middle)))
}

test "the boxes are inside the rooms, and no box that is has been missed" (
  plan: Plan,
  a: (Line, Line),
  b: (Line, Line),
) {
  rooms = plan.map(((x, y, u, v)) => box(min(x, u), min(y, v), max(x, u) + 1, max(y, v) + 1))
  core = box(min(a.0, b.0), min(a.1, b.1), max(a.0, b.0), max(a.1, b.1))
  found = boxes_inside(rooms, core)
  expect found.all(each => each.has_all(core) and has_only_cells_of(each, rooms))
  for other in grid_boxes() {
    if other.has_all(core) and has_only_cells_of(other, rooms) {
      expect found.any(each => each.has_all(other))
    }
  }
}

test "a box can cross rooms that are stacked, and stops at a gap" {
  rooms = [box(0, 2, 4, 3), box(1, 4, 3, 9), box(1, 1, 3, 2), box(1, -9, 3, 0)]
  expect boxes_inside(rooms, box(2, 1, 2, 2)) == [box(1, 1, 3, 3)]
  expect boxes_inside(rooms, box(2, 2, 2, 4)).is_empty()
}

test "the share outside the rooms is that of the cells which none of them has" (plan: Plan) {
  rooms = plan.map(((x, y, u, v)) => box(min(x, u), min(y, v), max(x, u) + 1, max(y, v) + 1))
  cells = grid_boxes().filter(cell => cell.width() == 1.0 and cell.height() == 1.0)
  for view in grid_boxes() {
    seen = cells.filter(cell => view.has_all(cell))
    outside = seen.count(cell => not has_only_cells_of(cell, rooms))
    expect share_outside(view, rooms).is_near(F64(outside) / F64(seen.size), 1e-12)
  }
}
