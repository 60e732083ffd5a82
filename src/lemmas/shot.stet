// Lemmas that show that panning brings points into a pane, despite rounding.

part of shot

// Panning to some points brings each into the pane, if that's large enough.
pub proof fn panning_shows(shot: Shot, points: [Vec], bounds: Bounds, pane: Rect) {
  require bounds.is_around(points), 1e-5 <= shot.scale <= 1001.0
  require scale_to_show(bounds, pane) <= shot.scale

  claim shot.panned_to(bounds, pane).holds(points, pane)

  spec panned = shot.panned_to(bounds, pane)
  prove every point in points { panned.sees(point, pane) } by {
    panning_reaches(shot.center.x, bounds.min.x, bounds.max.x, point.x, pane.width, shot.scale)
    panning_reaches(shot.center.y, bounds.min.y, bounds.max.y, point.y, pane.height, shot.scale)
  }

  prove every a in points, b in points { panned.spans(a, b, pane) } by {
    prove a.x - b.x <= bounds.width() and a.y - b.y <= bounds.height()
    prove (a.x - b.x) / F64(pane.width) <= bounds.width() / F64(pane.width)
    prove (a.y - b.y) / F64(pane.height) <= bounds.height() / F64(pane.height)
  }
}

// The box around some points is as wide as two of them are apart, and as high as two are.
pub proof fn box_is_a_pair(points: [Vec], bounds: Bounds) {
  require bounds.is_around(points)

  claim any a in points, b in points { a.x - b.x == bounds.width() }
  claim any a in points, b in points { a.y - b.y == bounds.height() }
}

proof fn panning_reaches(center: F64, low: F64, high: F64, point: F64, pixels: Pixels, scale: F64) {
  require -1e9 <= low <= point <= high <= 1e9, pixels >= 1, 1e-5 <= scale <= 1001.0
  require (high - low) / F64(pixels) <= scale

  spec half = F64(pixels) / 2.0 * scale

  claim is_near(point - between(center, high - half, low + half), pixels, scale)

  prove high - low <= 2.0 * half * (1.0 + 1e-14)
}
