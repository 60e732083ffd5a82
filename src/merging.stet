// Chooses which views merge, from how long their players have fit together.

part specs/merging

import ./geometry { Vec }
import ./grouping { Grouping, Reach, arrange, fits_across, is_sane }
import ./pairs { Pair, less_a_tenth, reach_to_merge }
import ./seating { Seating }
import ./tiling { Rect }
import ./wait { Gap }

// Returns what `merged` does, if the players who'd merge have fit in their new panes all along.
pub fn due_merge(seating: Seating, reach: Reach, delay: Duration) -> Grouping? {
  proved require is_sane(reach, []) and reach.min_zoom <= 10_000.0

  claim if result is some(later) { all_had_room(seating, later, reach) }

  grouping = try merged(seating, reach, delay)
  has_fit = merging_pairs(seating.grouping, grouping).all(((a, b)) => {
    has_fit_in(seating, grouping.panes[grouping.view_of[a]], a, b, reach)
  })

  if has_fit { grouping } else { none }
}

fn has_fit_in(seating: Seating, pane: Rect, a: Size, b: Size, reach: Reach) -> Bool {
  require a < seating.players.size, b < seating.players.size

  seating.pairs.wait(a, b) is some(wait) and has_room_to_merge(pane, wait.widest_gap(), reach)
}

// Returns the grouping in which views have merged if all their players have waited for `delay`.
// It's none if there are no such views, or if the new panes wouldn't hold everyone, with a tenth
// to spare in those that have merged.
pub fn merged(seating: Seating, reach: Reach, delay: Duration) -> Grouping? {
  claim if result is some(grouping) {
    grouping.screen == seating.grouping.screen and grouping.view_of.size == seating.players.size
  }

  claim if result is some(grouping) { may_be_grouped(seating, grouping.view_of, delay) }
  claim if result is some(grouping)
      and is_sane(reach, seating.shadows)
      and is_sane(reach, seating.positions()) {
    grouping.fits_everyone(seating.shadows, seating.positions(), reach)
  }

  labels = labels_after_merges(seating, pair => pair.has_waited(delay))
  if labels == seating.grouping.view_of or is_only_freed_by_a_jump(seating, reach, delay) {
    return none
  }

  laid_out(seating, labels, seating.positions(), reach)
}

// Several merges may be held up together, because their new panes wouldn't hold everyone. A jump
// that puts one of them off mustn't free the others, since that would move views that were at rest.
fn is_only_freed_by_a_jump(seating: Seating, reach: Reach, delay: Duration) -> Bool {
  if not seating.pairs.are_put_off_by_a_jump(delay) { return false }

  labels = labels_after_merges(seating, pair => pair.would_have_waited(delay))
  laid_out(seating, labels, seating.shadows, reach) is none
}

// Returns a label for each player, which is the same for the views whose pairs are all ready.
fn labels_after_merges(seating: Seating, is_ready: pure fn(Pair) -> Bool) -> List<Size> {
  claim only_joins_the_ready(seating, result, is_ready)

  var labels = copy seating.grouping.view_of
  for view in 0..seating.grouping.panes.size {
    // A view has to have waited with all that's been merged so far, and not just a part of it.
    invariant only_joins_the_ready(seating, labels, is_ready)

    for earlier in 0..view {
      if labels.has(earlier) and are_all_ready(seating, labels, earlier, view, is_ready) {
        labels = labels.map(label => if label == view { earlier } else { label })
        break
      }
    }
  }

  labels
}

// Whether each player who has one label is ready to merge with each who has the other.
fn are_all_ready(
  seating: Seating,
  labels: [Size],
  one: Size,
  other: Size,
  is_ready: pure fn(Pair) -> Bool,
) -> Bool {
  require labels.size == seating.players.size

  claim result == every a, first in labels {
    every b, second in labels {
      if first == one and second == other {
        seating.pairs.get(a, b) is some(pair) and is_ready(pair)
      }
    }
  }

  for a, first in labels {
    if first != one { continue }
    for b, second in labels {
      if second != other { continue }

      pair = seating.pairs.get(a, b) else return false
      if not is_ready(pair) { return false }
    }
  }

  true
}

// Returns a view for each label, if the players would fit in those at these positions.
fn laid_out(seating: Seating, labels: [Size], positions: [Vec], reach: Reach) -> Grouping? {
  require labels.size == positions.size == seating.players.size

  grouping = arrange(seating.grouping.screen, labels, seating.shadows)
  has_spare = merging_pairs(seating.grouping, grouping).all(((a, b)) => {
    pane = grouping.panes[grouping.view_of[a]]
    has_room_to_merge(pane, Gap.between(seating.shadows, positions, a, b), reach)
  })

  fits = has_spare
    and grouping.crowded_view(seating.shadows, reach) is none
    and grouping.crowded_view(positions, reach.without_margins()) is none
  if fits { grouping } else { none }
}

fn has_room_to_merge(pane: Rect, gap: Gap, reach: Reach) -> Bool {
  tighter = reach_to_merge(reach)
  tighter.spans(pane, gap.shadows) and tighter.without_margins().spans(pane, gap.positions)
}

// Lists each two players who'd share a view of `later` that's made from several of `now`.
fn merging_pairs(now: Grouping, later: Grouping) -> List<(Size, Size)> {
  require later.view_of.size == now.view_of.size

  claim every pair in result { pair.1 < pair.0 < now.view_of.size }
  claim every a in 0..now.view_of.size, b in 0..a {
    if come_together(now, later, a, b) { result.has((a, b)) }
  }

  var pairs = List<(Size, Size)>()
  for a, view in later.view_of {
    if not gains_company(now, later, a) { continue }
    for b in 0..a {
      if later.view_of[b] == view { pairs.push((a, b)) }
    }
  }

  pairs
}

fn gains_company(now: Grouping, later: Grouping, player: Size) -> Bool {
  require player < later.view_of.size == now.view_of.size

  claim result == any other in 0..now.view_of.size { come_together(now, later, player, other) }

  for other, view in later.view_of {
    if view == later.view_of[player] and now.view_of[other] != now.view_of[player] { return true }
  }

  false
}
