// The part of the world that a pane shows.

part lemmas/shot

import ./geometry { Bounds, Vec, between }
import ./tiling { Pixels, Rect }

// `scale` is in units for each pixel, the inverse of a zoom.
pub data Shot { center: Vec, scale: F64 }

// The least scale at which the pane shows all of the bounds.
pub fn scale_to_show(bounds: Bounds, pane: Rect) -> F64 {
  max(bounds.width() / F64(pane.width), bounds.height() / F64(pane.height))
}

// The greatest scale at which the bounds fill the pane.
pub fn scale_to_fill(bounds: Bounds, pane: Rect) -> F64 {
  min(bounds.width() / F64(pane.width), bounds.height() / F64(pane.height))
}

// The scale that shows what's wanted, as far as the edges allow. Only what's needed can take it
// past them.
pub fn scale_within(edges: Bounds?, needed: Bounds, wanted: Bounds, pane: Rect) -> F64 {
  scale = scale_to_show(wanted, pane)
  room = edges else return scale
  max(min(scale, scale_to_fill(room, pane)), scale_to_show(needed.clipped_to(room), pane))
}

// How far it is from the shot's center to the pane's edges.
fn Shot.half_size(self, pane: Rect) -> Vec {
  Vec { x: F64(pane.width) / 2.0 * @scale, y: F64(pane.height) / 2.0 * @scale }
}

// The part of the world that's in the pane.
pub fn Shot.seen(self, pane: Rect) -> Bounds {
  half = @half_size(pane)
  Bounds { min: @center.minus(half), max: @center.plus(half) }
}

// Whether all of the bounds are in the pane, give or take a pixel.
pub fn Shot.shows(self, bounds: Bounds, pane: Rect) -> Bool {
  @seen(pane).padded(@scale).has_all(bounds)
}

// A hundredth of a pixel is allowed for rounding. This is that much, in the units of `pixel_size`.
pub fn rounding_allowance(pixel_size: F64) -> F64 { pixel_size / 100.0 }

// Whether the pane shows nothing but the room. It allows for rounding, since a room is often
// exactly the size of the screen.
pub fn Shot.is_inside(self, room: Bounds, pane: Rect) -> Bool {
  room.padded(rounding_allowance(@scale)).has_all(@seen(pane))
}

// Zooms out and moves by the least that brings all of the bounds into the pane.
pub fn Shot.showing(self, bounds: Bounds, pane: Rect) -> Shot {
  Shot { ..self, scale: max(@scale, scale_to_show(bounds, pane)) }.panned_to(bounds, pane)
}

// Moves by the least that brings the bounds into the pane, or centers them if they're too large.
pub fn Shot.panned_to(self, bounds: Bounds, pane: Rect) -> Shot {
  half = @half_size(pane)
  Shot { ..self, center: @center.kept_between(bounds.max.minus(half), bounds.min.plus(half)) }
}

// Moves by the least that leaves the pane inside the room, or centers the room if it's too small.
pub fn Shot.inside(self, room: Bounds, pane: Rect) -> Shot {
  half = @half_size(pane)
  Shot { ..self, center: @center.kept_between(room.min.plus(half), room.max.minus(half)) }
}

// The shot for the pane `to` that draws the world on the same pixels as this one does in `from`.
pub fn Shot.under(self, from: Rect, to: Rect) -> Shot {
  Shot { ..self, center: @center.plus(middle(to).minus(middle(from)).times(@scale)) }
}

fn middle(pane: Rect) -> Vec {
  Vec { x: F64(pane.x) + F64(pane.width) / 2.0, y: F64(pane.y) + F64(pane.height) / 2.0 }
}

// The pane has each of the points, and is large enough for them all wherever it's moved.
pub spec fn Shot.holds(self, points: [Vec], pane: Rect) -> Bool {
  every a in points {
    @sees(a, pane) and every b in points { @spans(a, b, pane) }
  }
}

pub spec fn Shot.sees(self, point: Vec, pane: Rect) -> Bool {
  is_near(point.x - @center.x, pane.width, @scale)
    and is_near(point.y - @center.y, pane.height, @scale)
}

pub spec fn Shot.spans(self, a: Vec, b: Vec, pane: Rect) -> Bool {
  (a.x - b.x) / F64(pane.width) <= @scale and (a.y - b.y) / F64(pane.height) <= @scale
}

// A point this far from the center is in the pane. The slack is for rounding.
pub spec fn is_near(offset: F64, pixels: Pixels, scale: F64) -> Bool {
  offset.abs() <= F64(pixels) / 2.0 * scale * (1.0 + 1e-12) + 5e-7
}
