// The terms that the claims about merges use. Nothing here is built into the library.

part of merging

pub spec fn had_room(seating: Seating, later: Grouping, a: Size, b: Size, reach: Reach) -> Bool {
  if later.view_of[a] != later.view_of[b] { return true }

  pane = later.panes[later.view_of[a]]
  seating.pairs.wait(a, b) is some(wait)
    and gap_fits(pane, less_a_tenth(reach), wait.widest_gap().shadows)
    and gap_fits(pane, less_a_tenth(reach).without_margins(), wait.widest_gap().positions)
}

spec fn gap_fits(pane: Rect, reach: Reach, gap: Vec) -> Bool {
  fits_across(pane.width, reach, gap.x) and fits_across(pane.height, reach, gap.y)
}

pub spec fn all_had_room(seating: Seating, later: Grouping, reach: Reach) -> Bool {
  later.view_of.size == seating.players.size and every a in 0..seating.players.size, b in 0..a {
    if seating.grouping.view_of[a] != seating.grouping.view_of[b] {
      had_room(seating, later, a, b, reach)
    }
  }
}

spec fn come_together(now: Grouping, later: Grouping, a: Size, b: Size) -> Bool {
  later.view_of[a] == later.view_of[b] and now.view_of[a] != now.view_of[b]
}

// Any two players with the same label already share a view, or have waited.
pub spec fn may_be_grouped(seating: Seating, labels: [Size], delay: Duration) -> Bool {
  labels.size == seating.players.size and every a in 0..labels.size, b in 0..labels.size {
    if labels[a] == labels[b] {
      seating.grouping.view_of[a] == seating.grouping.view_of[b]
        or (seating.pairs.wait(a, b) is some(wait) and wait.time >= delay)
    }
  }
}

// Any two players with the same label already share a view, or are ready to.
spec fn only_joins_the_ready(
  seating: Seating,
  labels: [Size],
  is_ready: pure fn(Pair) -> Bool,
) -> Bool {
  labels.size == seating.players.size and every a in 0..labels.size, b in 0..labels.size {
    if labels[a] == labels[b] {
      seating.grouping.view_of[a] == seating.grouping.view_of[b]
        or (seating.pairs.get(a, b) is some(pair) and is_ready(pair))
    }
  }
}
