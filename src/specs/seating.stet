// The terms that the claims about seating use. Nothing here is built into the library.

part of seating

pub spec fn Seating.view_of(self, id: PlayerId) -> Int? {
  if @find(id) is some(place) { @grouping.view_of[place] } else { none }
}

pub spec fn Seating.are_apart(self, a: PlayerId, b: PlayerId) -> Bool {
  @view_of(a) is some(first) and @view_of(b) is some(second) and first != second
}

// The wait of two players, by their ids. It's none if either isn't playing.
pub spec fn Seating.fit_time(self, a: PlayerId, b: PlayerId) -> Duration? {
  if @find(a) is some(first) and @find(b) is some(second) {
    @pairs.wait(first, second)?.time
  } else {
    none
  }
}

// Two players who were in separate views only come to share one once their time is up.
pub spec fn merges_waited(before: Seating, after: Seating, delay: Duration) -> Bool {
  every a in after.players, b in after.players {
    if before.are_apart(a.id, b.id) and not after.are_apart(a.id, b.id) {
      after.fit_time(a.id, b.id) is some(time) and time >= delay
    }
  }
}

// Each two players who come to share a view have a tenth of its pane to spare, at their widest gap.
pub spec fn merges_had_room(before: Seating, after: Seating, reach: Reach) -> Bool {
  every a in 0..after.players.size, b in 0..a {
    if before.are_apart(after.players[a].id, after.players[b].id) {
      after.had_room(after.grouping, a, b, reach)
    }
  }
}

spec fn Seating.had_room(self, later: Grouping, a: Size, b: Size, reach: Reach) -> Bool {
  if later.view_of[a] != later.view_of[b] { return true }

  pane = later.panes[later.view_of[a]]
  @pairs.wait(a, b) is some(wait)
    and gap_fits(pane, less_a_tenth(reach), wait.widest_gap().shadows)
    and gap_fits(pane, less_a_tenth(reach).without_margins(), wait.widest_gap().positions)
}

spec fn gap_fits(pane: Rect, reach: Reach, gap: Vec) -> Bool {
  fits_across(pane.width, reach, gap.x) and fits_across(pane.height, reach, gap.y)
}

spec fn Seating.all_had_room(self, later: Grouping, reach: Reach) -> Bool {
  later.view_of.size == @players.size and every a in 0..@players.size, b in 0..a {
    if @grouping.view_of[a] != @grouping.view_of[b] { @had_room(later, a, b, reach) }
  }
}

// Two players only have a time while they fit in nine tenths of the screen, their shadows with the
// margins. It starts at zero, and grows by just the time that passes.
pub spec fn times_are_true(
  before: Seating,
  after: Seating,
  elapsed: Duration,
  reach: Reach,
) -> Bool {
  (screen, tighter) = (after.grouping.screen, less_a_tenth(reach))
  every first in 0..after.players.size, second in 0..after.players.size {
    (a, b) = (after.players[first], after.players[second])
    if after.fit_time(a.id, b.id) is some(time) {
      fit_in(screen, tighter, after.shadows[first], after.shadows[second])
        and fit_in(screen, tighter.without_margins(), a.position, b.position)
        and time
          == if before.fit_time(a.id, b.id) is some(earlier) { earlier + elapsed } else { 0s }
    }
  }
}

// A wait remembers this tick's gap between its players, and all that it remembered before.
pub spec fn gaps_are_true(before: Seating, after: Seating, delay: Duration) -> Bool {
  every a in 0..after.players.size, b in 0..a {
    (one, other) = (after.players[a], after.players[b])
    gap = Gap {
      shadows: after.shadows[a].gap_to(after.shadows[b]),
      positions: one.position.gap_to(other.position),
    }

    if after.pairs.wait(a, b) is some(wait) {
      before.pairs.leads_to(wait, before.find(one.id), before.find(other.id), gap, delay)
    }
  }
}

spec fn Seating.come_together(self, later: Grouping, a: Size, b: Size) -> Bool {
  later.view_of[a] == later.view_of[b] and @grouping.view_of[a] != @grouping.view_of[b]
}

// Any two players with the same label already share a view, or have waited.
pub spec fn Seating.may_be_grouped(self, labels: [Size], delay: Duration) -> Bool {
  labels.size == @players.size and every a in 0..labels.size, b in 0..labels.size {
    if labels[a] == labels[b] {
      @grouping.view_of[a] == @grouping.view_of[b]
        or (@pairs.wait(a, b) is some(wait) and wait.time >= delay)
    }
  }
}

// Any two players with the same label already share a view, or are ready to.
spec fn Seating.only_joins_the_ready(
  self,
  labels: [Size],
  is_ready: pure fn(Pair) -> Bool,
) -> Bool {
  labels.size == @players.size and every a in 0..labels.size, b in 0..labels.size {
    if labels[a] == labels[b] {
      @grouping.view_of[a] == @grouping.view_of[b]
        or (@pairs.get(a, b) is some(pair) and is_ready(pair))
    }
  }
}
