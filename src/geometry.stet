// Points and boxes in the game's world. As on the screen, x grows to the right and y downward.

pub data Vec { x: F64, y: F64 }

pub fn Vec.plus(self, other: Vec) -> Vec { Vec { x: @x + other.x, y: @y + other.y } }
pub fn Vec.minus(self, other: Vec) -> Vec { Vec { x: @x - other.x, y: @y - other.y } }
pub fn Vec.times(self, factor: F64) -> Vec { Vec { x: @x * factor, y: @y * factor } }
pub fn Vec.distance_to(self, other: Vec) -> F64 { (@x - other.x).hypot(@y - other.y) }

// How far apart the points are on each axis.
pub fn Vec.gap_to(self, other: Vec) -> Vec {
  Vec { x: (@x - other.x).abs(), y: (@y - other.y).abs() }
}

// Moves the point by the least that brings it within `limit` of the center, on each axis.
pub fn Vec.kept_near(self, center: Vec, limit: Vec) -> Vec {
  @kept_between(center.minus(limit), center.plus(limit))
}

// Clamps each axis. Where the limits have crossed, it splits the difference.
pub fn Vec.kept_between(self, low: Vec, high: Vec) -> Vec {
  Vec { x: between(@x, low.x, high.x), y: between(@y, low.y, high.y) }
}

// Even a NaN ends up between the limits, so nothing is assumed of how the value was worked out.
pub fn between(value: F64, low: F64, high: F64) -> F64 {
  if low <= high { min(value.max_ignoring_nan(low), high) } else { (low + high) / 2.0 }
}

pub type Axis = x | y

pub fn Vec.along(self, axis: Axis) -> F64 {
  match axis {
    :x => @x
    :y => @y
  }
}

// An upright box, from its top left corner to its bottom right one.
pub data Bounds { min: Vec, max: Vec }

pub fn Bounds.at(point: Vec) -> Bounds { Bounds { min: point, max: point } }

// Returns the smallest box that has all the points.
pub fn Bounds.around(points: [Vec]) -> Bounds {
  require not points.is_empty()

  claim if points.all(point => point.is_in_world()) { result.is_around(points) }

  var bounds = Bounds.at(points[0])
  for point in points {
    invariant if points.all(each => each.is_in_world()) { bounds.is_touched_by(points) }

    bounds = bounds.union(Bounds.at(point))
  }

  bounds
}

pub spec fn Bounds.is_around(self, points: [Vec]) -> Bool {
  @min.is_in_world()
    and @max.is_in_world()
    and @is_touched_by(points)
    and every point in points { @has(point) }
}

// Each edge has one of the points on it.
pub spec fn Bounds.is_touched_by(self, points: [Vec]) -> Bool {
  points.any(point => point.x == @min.x)
    and points.any(point => point.x == @max.x)
    and points.any(point => point.y == @min.y)
    and points.any(point => point.y == @max.y)
}

// The points aren't all in one place. Any pane holds those that are nearer than this.
pub spec fn are_spread(points: [Vec]) -> Bool {
  any a in points, b in points { a.x - b.x >= 1e-5 or a.y - b.y >= 1e-5 }
}

pub spec fn differ_along(points: [Vec], axis: Axis) -> Bool {
  any a in points, b in points { a.along(axis) < b.along(axis) }
}

pub fn Bounds.union(self, other: Bounds) -> Bounds {
  Bounds {
    min: Vec { x: min(@min.x, other.min.x), y: min(@min.y, other.min.y) },
    max: Vec { x: max(@max.x, other.max.x), y: max(@max.y, other.max.y) },
  }
}

pub fn Bounds.union_all(self, others: [Bounds]) -> Bounds {
  var all = self
  for other in others { all = all.union(other) }
  all
}

// Moves each edge that's outside the other box onto that box's edge.
pub fn Bounds.clipped_to(self, other: Bounds) -> Bounds {
  Bounds {
    min: @min.kept_between(other.min, other.max),
    max: @max.kept_between(other.min, other.max),
  }
}

pub fn Bounds.width(self) -> F64 { @max.x - @min.x }
pub fn Bounds.height(self) -> F64 { @max.y - @min.y }

pub fn Bounds.center(self) -> Vec {
  Vec { x: (@min.x + @max.x) / 2.0, y: (@min.y + @max.y) / 2.0 }
}

pub fn Bounds.nearest_to(self, point: Vec) -> Vec { point.kept_between(@min, @max) }
pub fn Bounds.distance_to(self, point: Vec) -> F64 { point.distance_to(@nearest_to(point)) }

// This far out, a float still places a point to well within a pixel at the closest zoom.
pub const max_distance = 1e9

// These two are false of a NaN.
pub fn is_length(length: F64) -> Bool { 0.0 <= length <= max_distance }
pub fn Vec.is_in_world(self) -> Bool { @x.abs() <= max_distance and @y.abs() <= max_distance }

pub fn Bounds.padded(self, by: F64) -> Bounds {
  Bounds {
    min: Vec { x: @min.x - by, y: @min.y - by },
    max: Vec { x: @max.x + by, y: @max.y + by },
  }
}

pub fn Bounds.has(self, point: Vec) -> Bool {
  @min.x <= point.x <= @max.x and @min.y <= point.y <= @max.y
}

pub fn Bounds.has_all(self, other: Bounds) -> Bool { @has(other.min) and @has(other.max) }

pub fn Bounds.touches(self, other: Bounds) -> Bool {
  @min.x <= other.max.x
    and other.min.x <= @max.x
    and @min.y <= other.max.y
    and other.min.y <= @max.y
}

// They share more than an edge on that axis.
pub fn Bounds.overlaps_along(self, other: Bounds, axis: Axis) -> Bool {
  @min.along(axis) < other.max.along(axis) and other.min.along(axis) < @max.along(axis)
}
