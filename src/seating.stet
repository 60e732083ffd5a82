// Carries the grouping from tick to tick, as players come, go, part and meet again.

part specs/seating

import ./geometry { Vec }
import ./grouping { Grouping, Reach, arrange, fit_in, fits_across, is_sane }
import ./pairs { Ideal, Pair, Pairs, less_a_tenth, reach_to_merge }
import ./scene { Player, PlayerId, have_different_ids }
import ./tiling { Rect }
import ./wait { Gap }

fn has_room_to_merge(pane: Rect, gap: Gap, reach: Reach) -> Bool {
  tighter = reach_to_merge(reach)
  tighter.spans(pane, gap.shadows) and tighter.without_margins().spans(pane, gap.positions)
}

pub type Seating {
  pub readonly players: List<Player>,
  pub readonly shadows: List<Vec>,
  pub readonly grouping: Grouping,
  pub readonly pairs: Pairs,
}
  where players.size == shadows.size == grouping.view_of.size == pairs.player_count(),
    players.size <= grouping.screen.most_panes()
  claim have_different_ids(@players)

pub fn Seating.empty(screen: Rect) -> Seating {
  Seating { players: [], shadows: [], grouping: arrange(screen, [], []), pairs: Pairs.new() }
}

// Returns a player's place in `players`.
pub fn Seating.find(self, id: PlayerId) -> Size? {
  claim if result is some(place) {
    place < @players.size and @players[place].id == id
  } else {
    every player in @players { player.id != id }
  }

  @players.find_where(player => player.id == id)
}

// Whether `find` could have returned this.
pub fn Seating.is_place(self, place: Size?) -> Bool {
  place is none or (place is some(at) and at < @players.size)
}

pub fn Seating.are_places(self, places: [Size?]) -> Bool { places.all(place => @is_place(place)) }

pub fn Seating.positions(self) -> List<Vec> { @players.map(player => player.position) }

pub fn Seating.next(
  self,
  screen: Rect,
  players: [Player],
  shadows: [Vec],
  elapsed: Duration,
  reach: Reach,
  delay: Duration,
) -> Seating {
  require players.size == shadows.size <= screen.most_panes()
  proved require have_different_ids(players), elapsed >= 0s
  proved require is_sane(reach, players.map(player => player.position))
  proved require is_sane(reach, shadows) and reach.min_zoom <= 10_000.0

  claim identical(result.players, players) and result.grouping.screen == screen
  claim identical(result.shadows, shadows)
  claim result.grouping.fits_everyone(shadows, players.map(player => player.position), reach)
  claim merges_waited(self, result, delay)
  claim merges_had_room(self, result, reach)
  claim gaps_are_true(self, result, delay)
  claim times_are_true(self, result, elapsed, reach)

  positions = players.map(player => player.position)
  places = players.map(player => @find(player.id))
  kept = @grouping.reseat(screen, @carried_views(places, positions), shadows)
  prove every a in 0..players.size, b in 0..players.size {
    if @are_apart(players[a].id, players[b].id) { kept.view_of[a] != kept.view_of[b] }
  }

  ideal = Ideal.of(screen, shadows, positions, reach)
  pairs = @pairs.next(ideal, places, shadows, positions, elapsed, delay)
  waiting = Seating { players, shadows, grouping: kept, pairs }
  next = Seating { ..waiting, grouping: waiting.regrouped(reach, delay) }
  prove every a, player in players { next.find(player.id) == a }

  next
}

// Makes this tick's merges and splits. A merge may spare a view its split, and a split may free a
// player who has already waited for another view.
fn Seating.regrouped(self, reach: Reach, delay: Duration) -> Grouping {
  proved require is_sane(reach, @shadows), is_sane(reach, @positions()), reach.min_zoom <= 10_000.0

  claim result.screen == @grouping.screen and result.fits_everyone(@shadows, @positions(), reach)
  claim @may_be_grouped(result.view_of, delay)
  claim @all_had_room(result, reach)

  if @due_merge(reach, delay) is some(merged) { return merged }

  split = @grouping.split_to_fit(@shadows, reach).split_for_jumps(@shadows, @positions(), reach)
  if split.panes.size == @grouping.panes.size { return split }

  Seating { ..self, grouping: split }.due_merge(reach, delay) else split
}

// Returns the view that each player had. A newcomer gets that of the nearest player who had one.
fn Seating.carried_views(self, places: [Size?], positions: [Vec]) -> List<Size> {
  require places.size == positions.size, @are_places(places)

  claim result.size == places.size and every view in result { view < @grouping.panes.size }
  claim every player, place in places {
    if place is some(known) { result[player] == @grouping.view_of[known] }
  }

  // Nearness goes by where they are now, since they may have teleported in this same tick.
  var stayed = List<(Size, Vec)>()
  for player, place in places {
    invariant every seat in stayed { seat.0 < @grouping.panes.size }

    if place is some(known) { stayed.push((@grouping.view_of[known], positions[player])) }
  }

  List.filled_by(places.size, player => {
    if places[player] is some(place) { return @grouping.view_of[place] }

    nearest = stayed.min_by(((_, position)) => position.distance_to(positions[player]))
    if nearest is some((view, _)) { view } else { 0 }
  })
}

// Returns what `merged` does, if the players who'd merge have fit in their new panes all along.
fn Seating.due_merge(self, reach: Reach, delay: Duration) -> Grouping? {
  proved require is_sane(reach, []) and reach.min_zoom <= 10_000.0

  claim if result is some(later) { @all_had_room(later, reach) }

  grouping = try @merged(reach, delay)
  has_fit = @merging_pairs(grouping).all(((a, b)) => {
    @has_fit_in(grouping.panes[grouping.view_of[a]], a, b, reach)
  })

  if has_fit { grouping } else { none }
}

fn Seating.has_fit_in(self, pane: Rect, a: Size, b: Size, reach: Reach) -> Bool {
  require a < @players.size, b < @players.size

  @pairs.wait(a, b) is some(wait) and has_room_to_merge(pane, wait.widest_gap(), reach)
}

// Lists each two players who'd share a view of `later` that's made from several present ones.
fn Seating.merging_pairs(self, later: Grouping) -> List<(Size, Size)> {
  require later.view_of.size == @players.size

  claim every pair in result { pair.1 < pair.0 < @players.size }
  claim every a in 0..@players.size, b in 0..a {
    if @come_together(later, a, b) { result.has((a, b)) }
  }

  var pairs = List<(Size, Size)>()
  for a, view in later.view_of {
    if not @gains_company(later, a) { continue }
    for b in 0..a {
      if later.view_of[b] == view { pairs.push((a, b)) }
    }
  }

  pairs
}

fn Seating.gains_company(self, later: Grouping, player: Size) -> Bool {
  require player < later.view_of.size == @players.size

  claim result == any other in 0..@players.size { @come_together(later, player, other) }

  for other, view in later.view_of {
    if view == later.view_of[player] and @grouping.view_of[other] != @grouping.view_of[player] {
      return true
    }
  }

  false
}

// Returns the grouping in which views have merged if all their players have waited for `delay`.
// It's none if there are no such views, or if the new panes wouldn't hold everyone, with a tenth
// to spare in those that have merged.
pub fn Seating.merged(self, reach: Reach, delay: Duration) -> Grouping? {
  claim if result is some(grouping) {
    grouping.screen == @grouping.screen and grouping.view_of.size == @players.size
  }

  claim if result is some(grouping) { @may_be_grouped(grouping.view_of, delay) }
  claim if result is some(grouping) and is_sane(reach, @shadows) and is_sane(reach, @positions()) {
    grouping.fits_everyone(@shadows, @positions(), reach)
  }

  labels = @labels_after_merges(pair => pair.has_waited(delay))
  if labels == @grouping.view_of or @is_only_freed_by_a_jump(reach, delay) { return none }

  @laid_out(labels, @positions(), reach)
}

// Several merges may be held up together, because their new panes wouldn't hold everyone. A jump
// that puts one of them off mustn't free the others, since that would move views that were at rest.
fn Seating.is_only_freed_by_a_jump(self, reach: Reach, delay: Duration) -> Bool {
  if not @pairs.are_put_off_by_a_jump(delay) { return false }

  labels = @labels_after_merges(pair => pair.would_have_waited(delay))
  @laid_out(labels, @shadows, reach) is none
}

// Returns a label for each player, which is the same for the views whose pairs are all ready.
fn Seating.labels_after_merges(self, is_ready: pure fn(Pair) -> Bool) -> List<Size> {
  claim @only_joins_the_ready(result, is_ready)

  var labels = copy @grouping.view_of
  for view in 0..@grouping.panes.size {
    // A view has to have waited with all that's been merged so far, and not just a part of it.
    invariant @only_joins_the_ready(labels, is_ready)

    for earlier in 0..view {
      if labels.has(earlier) and @are_all_ready(labels, earlier, view, is_ready) {
        labels = labels.map(label => if label == view { earlier } else { label })
        break
      }
    }
  }

  labels
}

// Whether each player who has one label is ready to merge with each who has the other.
fn Seating.are_all_ready(
  self,
  labels: [Size],
  one: Size,
  other: Size,
  is_ready: pure fn(Pair) -> Bool,
) -> Bool {
  require labels.size == @players.size

  claim result == every a, first in labels {
    every b, second in labels {
      if first == one and second == other { @pairs.get(a, b) is some(pair) and is_ready(pair) }
    }
  }

  for a, first in labels {
    if first != one { continue }
    for b, second in labels {
      if second != other { continue }

      pair = @pairs.get(a, b) else return false
      if not is_ready(pair) { return false }
    }
  }

  true
}

// Returns a view for each label, if the players would fit in those at these positions.
fn Seating.laid_out(self, labels: [Size], positions: [Vec], reach: Reach) -> Grouping? {
  require labels.size == positions.size == @players.size

  grouping = arrange(@grouping.screen, labels, @shadows)
  has_spare = @merging_pairs(grouping).all(((a, b)) => {
    pane = grouping.panes[grouping.view_of[a]]
    has_room_to_merge(pane, Gap.between(@shadows, positions, a, b), reach)
  })

  fits = has_spare
    and grouping.crowded_view(@shadows, reach) is none
    and grouping.crowded_view(positions, reach.without_margins()) is none
  if fits { grouping } else { none }
}
