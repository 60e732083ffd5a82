// Remembers which merges are in doubt. Those are the ones that only a fidget has brought near, and
// that the next fidget may call off. Views don't line up for them, and cut if they do come.

import ./merging { merged }
import ./micros { duration_of }
import ./scene { PlayerId }
import ./seating { Seating }
import ./settings { Settings }
import ./track { Move }

// Two players who were in separate views before this tick, with the lower id first, and the views
// that they have after it.
type Doubt { ids: (PlayerId, PlayerId), views: (Int, Int), since_fidget: Duration }

// The view that they share, if their merge has come after all. The next tick forgets such a doubt.
fn Doubt.merged_view(self) -> Int? {
  if @views.0 == @views.1 { @views.0 } else { none }
}

pub type Doubts { all: List<Doubt> }

pub fn Doubts.new() -> Doubts { Doubts { all: [] } }

// Returns the views whose merge with this one is in doubt.
pub fn Doubts.about(self, view: Int) -> Set<Int> {
  var others = Set<Int>()
  for doubt in @all {
    if doubt.views.0 == view { others.add(doubt.views.1) }
    if doubt.views.1 == view { others.add(doubt.views.0) }
  }

  others
}

// Whether the view has just been made by a merge that was in doubt.
pub fn Doubts.have_merged_into(self, view: Int) -> Bool {
  @all.any(doubt => doubt.merged_view() == view)
}

// `places` has each player's place in `before`, and `moves` has what they've just done.
pub fn Doubts.next(
  self,
  before: Seating,
  after: Seating,
  places: [Size?],
  moves: [Move],
  elapsed: Duration,
  settings: Settings,
) -> Doubts {
  require places.size == moves.size == after.players.size, before.are_places(places)

  var next = Doubts.new()
  cause = cause_of_change(before, after, places, moves)
  if cause != :fidget and @all.is_empty() { return next }

  pairs = pairs_in_reach(before, after, places, moves)
  if pairs.is_empty() { return next }

  // This is how they'd have been grouped in the end, if nobody had moved on this tick.
  prospect = merged(before, settings.reach(), 0s) else before.grouping
  times = Map.of(@all, doubt => (doubt.ids, doubt.since_fidget))
  for pair in pairs {
    (a, b) = pair.now
    (one, other) = (after.players[a].id, after.players[b].id)
    ids = (min(one, other), max(one, other))
    was_near = prospect.view_of[pair.before.0] == prospect.view_of[pair.before.1]
    earlier = times.get(ids).map(time => time + elapsed)
    since_fidget = next_time(earlier, was_near, pair.is_pushed, cause, settings) else continue
    views = (after.grouping.view_of[a], after.grouping.view_of[b])
    next.all.push(Doubt { ids, views, since_fidget })
  }

  next
}

// How long a merge has been in doubt, if it is. `earlier` is that time if it was on the last tick,
// and `was_near` is whether it would have come even if nobody had moved on this one.
fn next_time(
  earlier: Duration?,
  was_near: Bool,
  is_pushed: Bool,
  cause: Cause,
  settings: Settings,
) -> Duration? {
  if was_near {
    // A push that leaves too little time to line up would have the players meet at the edges.
    time = try earlier
    is_in_time = time + duration_of(settings.ease_time) <= duration_of(settings.merge_delay)
    return if is_pushed and is_in_time { none } else { time }
  }

  if is_pushed { return none }

  match cause {
    :fidget => 0s
    :real_change => none
    :no_change => earlier
  }
}

// What's to blame if a merge comes near on this tick. Grouping is greedy, so anyone's move may be.
type Cause =
  // Someone fidgeted, so the merge is in doubt from now.
  | fidget
  // The screen changed, someone joined or left, or there was a push and no fidget. The merge isn't
  // in doubt.
  | real_change
  // No shadow moved, so the merge is only in doubt if it already was.
  | no_change

fn cause_of_change(before: Seating, after: Seating, places: [Size?], moves: [Move]) -> Cause {
  is_same_game = after.grouping.screen == before.grouping.screen
    and places.size == before.players.size
    and places.all(place => place is not none)
  if not is_same_game { return :real_change }
  if moves.has(:fidget) { return :fidget }
  if moves.has(:push) { :real_change } else { :no_change }
}

// Two players' places, and whether they or anyone who fits together with them has just pushed.
type Candidate { now: (Size, Size), before: (Size, Size), is_pushed: Bool }

// Lists each two players who were in separate views, and whose shadows fit together.
fn pairs_in_reach(
  before: Seating,
  after: Seating,
  places: [Size?],
  moves: [Move],
) -> List<Candidate> {
  require places.size == moves.size == after.players.size, before.are_places(places)

  claim every pair in result {
    max(pair.now.0, pair.now.1) < after.players.size
      and max(pair.before.0, pair.before.1) < before.players.size
  }

  var pairs = List<Candidate>()
  for a, place in places {
    first = place else continue
    is_pushed = is_pushed_near(a, after, moves)
    for b in 0..a {
      second = places[b] else continue
      were_apart = before.grouping.view_of[first] != before.grouping.view_of[second]
      if were_apart and after.pairs.shadows_fit(a, b) {
        pairs.push(Candidate { now: (a, b), before: (first, second), is_pushed })
      }
    }
  }

  pairs
}

fn is_pushed_near(player: Size, seating: Seating, moves: [Move]) -> Bool {
  require player < moves.size == seating.players.size

  for other, move in moves {
    if move == :push and (other == player or seating.pairs.shadows_fit(player, other)) {
      return true
    }
  }

  false
}
