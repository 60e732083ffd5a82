// The terms that the claims about seating use. Nothing here is built into the library.

part of seating

pub spec fn Seating.view_of(self, id: PlayerId) -> Int? {
  if @find(id) is some(place) { @grouping.view_of[place] } else { none }
}

pub spec fn Seating.are_apart(self, a: PlayerId, b: PlayerId) -> Bool {
  @view_of(a) is some(first) and @view_of(b) is some(second) and first != second
}

// The wait of two players, by their ids. It's none if either isn't playing.
pub spec fn Seating.fit_time(self, a: PlayerId, b: PlayerId) -> Duration? {
  if @find(a) is some(first) and @find(b) is some(second) {
    @pairs.wait(first, second)?.time
  } else {
    none
  }
}

// Two players who were in separate views only come to share one once their time is up.
pub spec fn merges_waited(before: Seating, after: Seating, delay: Duration) -> Bool {
  every a in after.players, b in after.players {
    if before.are_apart(a.id, b.id) and not after.are_apart(a.id, b.id) {
      after.fit_time(a.id, b.id) is some(time) and time >= delay
    }
  }
}

// Each two players who come to share a view have a tenth of its pane to spare, at their widest gap.
pub spec fn merges_had_room(before: Seating, after: Seating, reach: Reach) -> Bool {
  every a in 0..after.players.size, b in 0..a {
    if before.are_apart(after.players[a].id, after.players[b].id) {
      had_room(after, after.grouping, a, b, reach)
    }
  }
}

// Two players only have a time while they fit in nine tenths of the screen, their shadows with the
// margins. It starts at zero, and grows by just the time that passes.
pub spec fn times_are_true(
  before: Seating,
  after: Seating,
  elapsed: Duration,
  reach: Reach,
) -> Bool {
  (screen, tighter) = (after.grouping.screen, less_a_tenth(reach))
  every first in 0..after.players.size, second in 0..after.players.size {
    (a, b) = (after.players[first], after.players[second])
    if after.fit_time(a.id, b.id) is some(time) {
      fit_in(screen, tighter, after.shadows[first], after.shadows[second])
        and fit_in(screen, tighter.without_margins(), a.position, b.position)
        and time
          == if before.fit_time(a.id, b.id) is some(earlier) { earlier + elapsed } else { 0s }
    }
  }
}

// A wait remembers this tick's gap between its players, and all that it remembered before.
pub spec fn gaps_are_true(before: Seating, after: Seating, delay: Duration) -> Bool {
  every a in 0..after.players.size, b in 0..a {
    (one, other) = (after.players[a], after.players[b])
    gap = Gap {
      shadows: after.shadows[a].gap_to(after.shadows[b]),
      positions: one.position.gap_to(other.position),
    }

    if after.pairs.wait(a, b) is some(wait) {
      before.pairs.leads_to(wait, before.find(one.id), before.find(other.id), gap, delay)
    }
  }
}
