// Decides which players share a view. Players are known here by their places in a list.

part lemmas/grouping

import ./geometry { Axis, Bounds, Vec, are_spread, differ_along }
import ./tiling { Pixels, Rect, cover_exactly, tile, widest_axis }

// What limits how far apart the players of one view can be.
pub data Reach { min_zoom: F64, margin: F64 }

// The margins go by shadows, so real positions only have to fit at this reach.
pub fn Reach.without_margins(self) -> Reach { Reach { ..self, margin: 0.0 } }

// How far apart players can be along a pane's side. The margins never take more than half of it,
// so that players who stand together fit in any pane.
fn Reach.across(self, pixels: Pixels) -> F64 {
  claim if is_sane(self, []) { result >= 1e-5 or pixels == 0 }

  seen = F64(pixels) / @min_zoom
  max(seen - 2.0 * @margin, seen / 2.0)
}

// The pane can show both points at the reach's zoom, with a margin on each side.
pub spec fn fit_in(pane: Rect, reach: Reach, a: Vec, b: Vec) -> Bool {
  fits_across(pane.width, reach, a.x - b.x)
    and fits_across(pane.width, reach, b.x - a.x)
    and fits_across(pane.height, reach, a.y - b.y)
    and fits_across(pane.height, reach, b.y - a.y)
}

// What's left over is enough for two margins, or else is half of the pane.
pub spec fn fits_across(pixels: Pixels, reach: Reach, distance: F64) -> Bool {
  seen = F64(pixels) / reach.min_zoom
  distance <= seen - 2.0 * reach.margin or distance <= seen / 2.0
}

pub spec fn is_sane(reach: Reach, points: [Vec]) -> Bool {
  0.001 <= reach.min_zoom <= 20_000.0
    and 0.0 <= reach.margin <= 1e9
    and points.all(point => point.is_in_world())
}

pub fn Reach.holds(self, pane: Rect, points: [Vec]) -> Bool {
  claim if result and is_sane(self, points) {
    every a in points, b in points { fit_in(pane, self, a, b) }
  }

  claim if not result and is_sane(self, points) { are_spread(points) }

  if points.size < 2 { return true }

  bounds = Bounds.around(points)
  prove if is_sane(self, points) {
    every a in points, b in points { a.x - b.x <= bounds.width() and a.y - b.y <= bounds.height() }
  }

  bounds.width() <= @across(pane.width) and bounds.height() <= @across(pane.height)
}

// Whether the pane holds two players who are this far apart on each axis.
pub fn Reach.spans(self, pane: Rect, gap: Vec) -> Bool {
  claim if result and is_sane(self, []) {
    fits_across(pane.width, self, gap.x) and fits_across(pane.height, self, gap.y)
  }

  gap.x <= @across(pane.width) and gap.y <= @across(pane.height)
}

// The axis along which the pane can't hold the points, or the fuller one if that's true of both.
fn Reach.crowded_axis(self, pane: Rect, points: [Vec]) -> Axis {
  require not points.is_empty()

  claim if is_sane(self, points) and are_spread(points) { differ_along(points, result) }

  bounds = Bounds.around(points)
  match (bounds.width() > @across(pane.width), bounds.height() > @across(pane.height)) {
    (true, false) => :x
    (false, true) => :y
    else => widest_axis(pane, points)
  }
}

// Each player's view, and each view's pane. With no players, there's one view.
pub type Grouping {
  pub readonly screen: Rect,
  pub readonly view_of: List<Size>,
  pub readonly panes: List<Rect>,
}
  claim cover_exactly(@panes, @screen)
  claim every pane in @panes {
    pane.width <= @screen.width and pane.height <= @screen.height
  }
  claim @panes.size >= 1 and every view in @view_of { view < @panes.size }
  claim if @view_of.is_empty() {
    @panes.size == 1
  } else {
    every view in 0..@panes.size { @view_of.has(view) }
  }

// Lays out a view for each different label, with the players that have it.
pub fn arrange(screen: Rect, labels: [Size], positions: [Vec]) -> Grouping {
  require labels.size == positions.size <= screen.most_panes()

  claim result.screen == screen and result.view_of.size == labels.size
  claim result.panes.size <= max(labels.size, 1)
  claim every a in 0..labels.size, b in 0..labels.size {
    (result.view_of[a] == result.view_of[b]) == (labels[a] == labels[b])
  }

  if labels.is_empty() { return Grouping { screen, view_of: [], panes: [screen] } }

  var distinct = List<Size>(), view_of = List<Size>()
  for done, label in labels {
    invariant view_of.size == done and distinct.size <= done
    invariant every a in 0..done { distinct.find(labels[a]) == view_of[a] }
    invariant every view in 0..distinct.size { view_of.has(view) }

    view_of.push(distinct.find(label) else distinct.size)
    distinct.push_unique(label)
  }

  centers = List.filled_by(distinct.size, view => {
    Bounds.around(in_view(positions, view_of, view)).center()
  })

  Grouping { screen, view_of, panes: tile(screen, centers) }
}

// Puts each player in the view that their label names. The panes stay where they are, unless a view
// is left with nobody or the screen has changed.
pub fn Grouping.reseat(self, screen: Rect, labels: [Size], positions: [Vec]) -> Grouping {
  require labels.size == positions.size <= screen.most_panes()
  require labels.all(label => label < @panes.size)

  claim result.screen == screen and result.view_of.size == labels.size
  claim every a in 0..labels.size, b in 0..labels.size {
    (result.view_of[a] == result.view_of[b]) == (labels[a] == labels[b])
  }

  if screen != @screen { return arrange(screen, labels, positions) }
  for view in 0..@panes.size {
    if not labels.has(view) { return arrange(screen, labels, positions) }
  }

  Grouping { screen, view_of: labels, panes: copy @panes }
}

// Of one item for each player, returns those of a view's players.
pub fn Grouping.select<T: Copy>(self, items: [T], view: Int) -> List<T> {
  require items.size == @view_of.size

  in_view(items, @view_of, view)
}

fn in_view<T: Copy>(items: [T], view_of: [Size], view: Int) -> List<T> {
  require items.size == view_of.size

  claim every player, item in items {
    if view_of[player] == view {
      any chosen in result { identical(chosen, item) }
    }
  }

  claim every chosen in result {
    any player, item in items { view_of[player] == view and identical(chosen, item) }
  }

  var chosen = List<T>()
  for player, item in items {
    if view_of[player] == view { chosen.push(item) }
  }

  chosen
}

// In each pane, the shadows fit with their margins, and the real positions fit without.
pub spec fn Grouping.fits_everyone(self, shadows: [Vec], positions: [Vec], reach: Reach) -> Bool {
  @holds_everyone(shadows, reach) and @holds_everyone(positions, reach.without_margins())
}

// Any two players who share a view fit in its pane, with the reach's margins.
pub spec fn Grouping.holds_everyone(self, positions: [Vec], reach: Reach) -> Bool {
  positions.size == @view_of.size and every a in 0..positions.size, b in 0..positions.size {
    if @view_of[a] == @view_of[b] {
      fit_in(@panes[@view_of[a]], reach, positions[a], positions[b])
    }
  }
}

// Returns the first view that can't hold its players.
pub fn Grouping.crowded_view(self, positions: [Vec], reach: Reach) -> Int? {
  require positions.size == @view_of.size

  claim if result is none and is_sane(reach, positions) { @holds_everyone(positions, reach) }

  claim if result is some(view) and is_sane(reach, positions) {
    are_spread(@select(positions, view))
  }

  for view, pane in @panes {
    if not reach.holds(pane, @select(positions, view)) { return view }
  }

  none
}

// Splits views until each one holds its players. A split shrinks every pane, so it may cause more.
pub fn Grouping.split_to_fit(self, positions: [Vec], reach: Reach) -> Grouping {
  require positions.size == @view_of.size <= @screen.most_panes()
  proved require is_sane(reach, positions)

  claim result.screen == @screen and result.view_of.size == @view_of.size
  claim result.holds_everyone(positions, reach) and result.panes.size >= @panes.size

  // It never brings players together.
  claim every a in 0..positions.size, b in 0..positions.size {
    if result.view_of[a] == result.view_of[b] { @view_of[a] == @view_of[b] }
  }

  var grouping = self
  loop {
    // Each split adds a view, and there can't be more views than players.
    decreases max(positions.size - grouping.panes.size, 0)

    crowded = grouping.crowded_view(positions, reach) else return grouping
    grouping = grouping.split(crowded, positions, reach)
  }
}

// Given views that hold their shadows, splits them further until they hold the real positions too.
pub fn Grouping.split_for_jumps(self, shadows: [Vec], positions: [Vec], reach: Reach) -> Grouping {
  require shadows.size == positions.size, positions.size == @view_of.size <= @screen.most_panes()
  proved require is_sane(reach, shadows), is_sane(reach, positions), @holds_everyone(shadows, reach)

  claim result.screen == @screen and result.view_of.size == @view_of.size
  claim result.fits_everyone(shadows, positions, reach)
  claim every a in 0..positions.size, b in 0..positions.size {
    if result.view_of[a] == result.view_of[b] { @view_of[a] == @view_of[b] }
  }

  var grouping = self
  loop {
    decreases max(positions.size - grouping.panes.size, 0)

    crowded = grouping.crowded_view(positions, reach.without_margins()) else return grouping
    grouping =
      grouping.split(crowded, positions, reach.without_margins()).split_to_fit(shadows, reach)
  }
}

// Splits one view in two.
fn Grouping.split(self, crowded: Size, positions: [Vec], reach: Reach) -> Grouping {
  require crowded < @panes.size, positions.size == @view_of.size <= @screen.most_panes()
  proved require is_sane(reach, positions)
  proved require are_spread(@select(positions, crowded))

  claim result.screen == @screen and result.view_of.size == @view_of.size
  claim @panes.size < result.panes.size <= positions.size
  claim every a in 0..positions.size, b in 0..positions.size {
    if result.view_of[a] == result.view_of[b] { @view_of[a] == @view_of[b] }
  }

  points = @select(positions, crowded)
  axis = reach.crowded_axis(@panes[crowded], points)
  border = best_border(points, axis)
  labels: List<Size> = List.filled_by(positions.size, player => {
    view = @view_of[player]
    if view == crowded and positions[player].along(axis) > border { @panes.size } else { view }
  })

  split = arrange(@screen, labels, positions)
  proof has_a_view_for_each(split, labels, @panes.size + 1)
  split
}

// Finds the gap at which to part some players, and returns where it starts. A gap counts once for
// each pair that it lies between, so that an evenly spread line is halved and not peeled.
fn best_border(points: [Vec], axis: Axis) -> F64 {
  require not points.is_empty()

  // Someone is on each side of it.
  claim if points.all(point => point.is_in_world()) and differ_along(points, axis) {
    points.any(point => point.along(axis) <= result)
      and points.any(point => point.along(axis) > result)
  }

  stops = points.map(point => point.along(axis)).sorted_by(stop => stop)
  spec in_world = points.all(point => point.is_in_world())
  prove every stop in stops {
    any point in points { identical(point.along(axis), stop) }
  }

  prove every point in points {
    any stop in stops { identical(point.along(axis), stop) }
  }

  prove if in_world {
    every stop in stops { stop.abs() <= 1e9 }
  }

  prove if in_world {
    every at in 1..stops.size { stops[at - 1] <= stops[at] }
  }

  prove if in_world {
    every stop in stops { stops[0] <= stop }
  }

  prove if in_world and differ_along(points, axis) {
    any stop in stops { stops[0] < stop }
  }

  var border = stops[0], best_score = 0.0
  for at in 1..stops.size {
    invariant best_score >= 0.0 and any stop in stops { identical(stop, border) }
    invariant if in_world and differ_along(points, axis) {
      any stop in stops { border < stop }
    }

    score = (stops[at] - stops[at - 1]) * F64(at) * F64(stops.size - at)
    prove if in_world and stops[at - 1] == stops[at] { score == 0.0 }
    prove if in_world and score > best_score { stops[at - 1] < stops[at] }
    if score > best_score { (border, best_score) = (stops[at - 1], score) }
  }

  border
}
