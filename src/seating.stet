// Carries the grouping from tick to tick, as players come, go, part and meet again.

part specs/seating

import ./geometry { Vec }
import ./grouping { Grouping, Reach, arrange, fit_in, fits_across, is_sane, screen_holds_everyone }
import ./scene { Player, PlayerId, have_different_ids }
import ./tiling { Rect }
import ./wait { Gap, Wait, is_gap }

// To merge, players have to fit in this much of their pane. Otherwise their next step back would
// split the view again.
const merge_share = 0.9

fn reach_to_merge(reach: Reach) -> Reach {
  Reach { ..reach, min_zoom: reach.min_zoom / merge_share }
}

fn has_room_to_merge(pane: Rect, gap: Gap, reach: Reach) -> Bool {
  tighter = reach_to_merge(reach)
  tighter.spans(pane, gap.shadows) and tighter.without_margins().spans(pane, gap.positions)
}

pub type Seating {
  pub readonly players: List<Player>,
  pub readonly shadows: List<Vec>,
  pub readonly grouping: Grouping,
  // There's one for each two players who fit together. It's at `[a][b]`, for b < a.
  waits: List<List<Wait?>>,
  // The times that those waits would have if only shadows counted. They're only kept once a jump
  // has interrupted a wait, until the waits have caught up.
  shadow_times: List<List<Duration?>>? = none,
}
  where players.size == shadows.size == grouping.view_of.size == waits.size,
    players.size <= grouping.screen.most_panes(),
    every a, row in waits { row.size == a },
    if shadow_times is some(rows) {
      rows.size == waits.size and every a, row in rows { row.size == a }
    } else {
      true
    }
  claim have_different_ids(@players)

pub fn Seating.empty(screen: Rect) -> Seating {
  Seating { players: [], shadows: [], grouping: arrange(screen, [], []), waits: [] }
}

// Returns a player's place in `players`.
pub fn Seating.find(self, id: PlayerId) -> Size? {
  claim if result is some(place) {
    place < @players.size and @players[place].id == id
  } else {
    every player in @players { player.id != id }
  }

  @players.find_where(player => player.id == id)
}

// Whether `find` could have returned this.
pub fn Seating.is_place(self, place: Size?) -> Bool {
  place is none or (place is some(at) and at < @players.size)
}

pub fn Seating.are_places(self, places: [Size?]) -> Bool { places.all(place => @is_place(place)) }

pub fn Seating.positions(self) -> List<Vec> { @players.map(player => player.position) }

// The wait of the players at two places, if they fit together.
pub fn Seating.wait(self, a: Size, b: Size) -> Wait? {
  require a < @players.size, b < @players.size

  if a == b { none } else { @waits[max(a, b)][min(a, b)] }
}

fn Seating.shadow_time(self, a: Size, b: Size) -> Duration? {
  require a < @players.size, b < @players.size

  rows = @shadow_times else return @wait(a, b)?.time
  if a == b { none } else { rows[max(a, b)][min(a, b)] }
}

// Whether two players fit together, or would if nobody were in a jump.
pub fn Seating.shadows_fit(self, a: Size, b: Size) -> Bool {
  require a < @players.size, b < @players.size

  @shadow_time(a, b) is not none
}

pub fn Seating.next(
  self,
  screen: Rect,
  players: [Player],
  shadows: [Vec],
  elapsed: Duration,
  reach: Reach,
  delay: Duration,
) -> Seating {
  require players.size == shadows.size <= screen.most_panes()
  proved require have_different_ids(players), elapsed >= 0s
  proved require is_sane(reach, players.map(player => player.position))
  proved require is_sane(reach, shadows) and reach.min_zoom <= 10_000.0

  claim identical(result.players, players) and result.grouping.screen == screen
  claim identical(result.shadows, shadows)
  claim result.grouping.fits_everyone(shadows, players.map(player => player.position), reach)
  claim merges_waited(self, result, delay)
  claim merges_had_room(self, result, reach)
  claim gaps_are_true(self, result, delay)
  claim times_are_true(self, result, elapsed, reach)

  positions = players.map(player => player.position)
  places = players.map(player => @find(player.id))
  kept = @grouping.reseat(screen, @carried_views(places, positions), shadows)
  prove every a in 0..players.size, b in 0..players.size {
    if @are_apart(players[a].id, players[b].id) { kept.view_of[a] != kept.view_of[b] }
  }

  (by_shadows, ideal) = ideal_groupings(screen, shadows, positions, reach)
  waits = @next_waits(ideal, places, shadows, positions, elapsed, delay)
  is_interrupted = ideal.view_of != by_shadows.view_of
    or (@shadow_times is not none and not are_all_over(waits, delay))
  shadow_times = if is_interrupted { @next_shadow_times(by_shadows, places, elapsed) } else { none }
  waiting = Seating { players, shadows, grouping: kept, waits, shadow_times }
  next = Seating { ..waiting, grouping: waiting.regrouped(reach, delay) }
  prove every a, player in players { next.find(player.id) == a }

  next
}

// Makes this tick's merges and splits. A merge may spare a view its split, and a split may free a
// player who has already waited for another view.
fn Seating.regrouped(self, reach: Reach, delay: Duration) -> Grouping {
  proved require is_sane(reach, @shadows), is_sane(reach, @positions()), reach.min_zoom <= 10_000.0

  claim result.screen == @grouping.screen and result.fits_everyone(@shadows, @positions(), reach)
  claim @may_be_grouped(result.view_of, delay)
  claim @all_had_room(result, reach)

  if @due_merge(reach, delay) is some(merged) { return merged }

  split = @grouping.split_to_fit(@shadows, reach).split_for_jumps(@shadows, @positions(), reach)
  if split.panes.size == @grouping.panes.size { return split }

  Seating { ..self, grouping: split }.due_merge(reach, delay) else split
}

// Returns the view that each player had. A newcomer gets that of the nearest player who had one.
fn Seating.carried_views(self, places: [Size?], positions: [Vec]) -> List<Size> {
  require places.size == positions.size, @are_places(places)

  claim result.size == places.size and every view in result { view < @grouping.panes.size }
  claim every player, place in places {
    if place is some(known) { result[player] == @grouping.view_of[known] }
  }

  // Nearness goes by where they are now, since they may have teleported in this same tick.
  var stayed = List<(Size, Vec)>()
  for player, place in places {
    invariant every seat in stayed { seat.0 < @grouping.panes.size }

    if place is some(known) { stayed.push((@grouping.view_of[known], positions[player])) }
  }

  List.filled_by(places.size, player => {
    if places[player] is some(place) { return @grouping.view_of[place] }

    nearest = stayed.min_by(((_, position)) => position.distance_to(positions[player]))
    if nearest is some((view, _)) { view } else { 0 }
  })
}

// How the players would be grouped if they had no past, by their shadows alone and then with their
// jumps. Those who share a view in the second fit together.
fn ideal_groupings(
  screen: Rect,
  shadows: [Vec],
  positions: [Vec],
  reach: Reach,
) -> (Grouping, Grouping) {
  require shadows.size == positions.size <= screen.most_panes()

  proved require is_sane(reach, shadows), is_sane(reach, positions), reach.min_zoom <= 10_000.0

  claim result.0.view_of.size == result.1.view_of.size == positions.size
  claim result.1.fits_everyone(shadows, positions, less_a_tenth(reach))
  claim every a in 0..positions.size, b in 0..positions.size {
    if result.1.view_of[a] == result.1.view_of[b] {
      fit_in(screen, less_a_tenth(reach), shadows[a], shadows[b])
        and fit_in(screen, less_a_tenth(reach).without_margins(), positions[a], positions[b])
    }
  }

  tighter = reach_to_merge(reach)
  by_shadows = arrange(screen, List.filled(shadows.size, 0), shadows).split_to_fit(shadows, tighter)
  ideal = by_shadows.split_for_jumps(shadows, positions, tighter)
  proof screen_holds_everyone(ideal, shadows, tighter)
  proof screen_holds_everyone(ideal, positions, tighter.without_margins())
  (by_shadows, ideal)
}

// Two players have a wait for as long as they share a view in the ideal grouping.
fn Seating.next_waits(
  self,
  ideal: Grouping,
  places: [Size?],
  shadows: [Vec],
  positions: [Vec],
  elapsed: Duration,
  delay: Duration,
) -> List<List<Wait?>> {
  require places.size == shadows.size == positions.size == ideal.view_of.size, @are_places(places)
  proved require shadows.all(shadow => shadow.is_in_world())
  proved require positions.all(position => position.is_in_world()), elapsed >= 0s

  claim result.size == places.size and every a, row in result { row.size == a }
  claim every a in 0..places.size, b in 0..a {
    if result[a][b] is some(wait) {
      ideal.view_of[a] == ideal.view_of[b]
        and wait.time == @next_time(places[a], places[b], elapsed)
        and @leads_to(wait, places[a], places[b], Gap.between(shadows, positions, a, b), delay)
    }
  }

  List.filled_by(places.size, a => List.filled_by(a, b => {
    gap = Gap.between(shadows, positions, a, b)
    is_waiting = ideal.view_of[a] == ideal.view_of[b]
    if is_waiting { @longer_wait(places[a], places[b], gap, elapsed, delay) } else { none }
  }))
}

fn Seating.longer_wait(
  self,
  a: Size?,
  b: Size?,
  gap: Gap,
  elapsed: Duration,
  delay: Duration,
) -> Wait {
  require @is_place(a), @is_place(b)
  proved require is_gap(gap), elapsed >= 0s

  claim @leads_to(result, a, b, gap, delay) and result.time == @next_time(a, b, elapsed)

  if a is some(first) and b is some(second) and @wait(first, second) is some(wait) {
    return wait.next(gap, elapsed, delay)
  }

  Wait.new(gap)
}

fn are_all_over(waits: [List<Wait?>], delay: Duration) -> Bool {
  waits.all(row => row.all(each => not (each is some(wait) and wait.time < delay)))
}

fn Seating.next_shadow_times(
  self,
  by_shadows: Grouping,
  places: [Size?],
  elapsed: Duration,
) -> List<List<Duration?>> {
  require places.size == by_shadows.view_of.size, @are_places(places)

  claim result.size == places.size and every a, row in result { row.size == a }

  List.filled_by(places.size, a => List.filled_by(a, b => {
    if by_shadows.view_of[a] != by_shadows.view_of[b] { return none }

    first = places[a] else return 0s
    second = places[b] else return 0s
    if @shadow_time(first, second) is some(time) { time + elapsed } else { 0s }
  }))
}

// Returns what `merged` does, if the players who'd merge have fit in their new panes all along.
fn Seating.due_merge(self, reach: Reach, delay: Duration) -> Grouping? {
  proved require is_sane(reach, []) and reach.min_zoom <= 10_000.0

  claim if result is some(later) { @all_had_room(later, reach) }

  grouping = try @merged(reach, delay)
  has_fit = @merging_pairs(grouping).all(((a, b)) => {
    @has_fit_in(grouping.panes[grouping.view_of[a]], a, b, reach)
  })

  if has_fit { grouping } else { none }
}

fn Seating.has_fit_in(self, pane: Rect, a: Size, b: Size, reach: Reach) -> Bool {
  require a < @players.size, b < @players.size

  @wait(a, b) is some(wait) and has_room_to_merge(pane, wait.widest_gap(), reach)
}

// Lists each two players who'd share a view of `later` that's made from several present ones.
fn Seating.merging_pairs(self, later: Grouping) -> List<(Size, Size)> {
  require later.view_of.size == @players.size

  claim every pair in result { pair.1 < pair.0 < @players.size }
  claim every a in 0..@players.size, b in 0..a {
    if @come_together(later, a, b) { result.has((a, b)) }
  }

  var pairs = List<(Size, Size)>()
  for a, view in later.view_of {
    if not @gains_company(later, a) { continue }
    for b in 0..a {
      if later.view_of[b] == view { pairs.push((a, b)) }
    }
  }

  pairs
}

fn Seating.gains_company(self, later: Grouping, player: Size) -> Bool {
  require player < later.view_of.size == @players.size

  claim result == any other in 0..@players.size { @come_together(later, player, other) }

  for other, view in later.view_of {
    if view == later.view_of[player] and @grouping.view_of[other] != @grouping.view_of[player] {
      return true
    }
  }

  false
}

// Returns the grouping in which views have merged if all their players have waited for `delay`.
// It's none if there are no such views, or if the new panes wouldn't hold everyone, with a tenth
// to spare in those that have merged.
pub fn Seating.merged(self, reach: Reach, delay: Duration) -> Grouping? {
  claim if result is some(grouping) {
    grouping.screen == @grouping.screen and grouping.view_of.size == @players.size
  }

  claim if result is some(grouping) { @may_be_grouped(grouping.view_of, delay) }
  claim if result is some(grouping) and is_sane(reach, @shadows) and is_sane(reach, @positions()) {
    grouping.fits_everyone(@shadows, @positions(), reach)
  }

  labels = @merged_labels(:players, delay)
  if labels == @grouping.view_of { return none }

  // If several merges are held up together, a jump that interrupts one mustn't set off the others.
  // That would move views that were at rest.
  if @shadow_times is not none
      and @laid_out(@merged_labels(:shadows, delay), @shadows, reach) is none {
    return none
  }

  @laid_out(labels, @positions(), reach)
}

// Whose time together counts toward a merge.
type Waiters = players | shadows

// Returns a label for each player, which is the same for the views that have waited together.
fn Seating.merged_labels(self, waiters: Waiters, delay: Duration) -> List<Size> {
  claim result.size == @players.size and if waiters == :players { @may_be_grouped(result, delay) }

  var labels = copy @grouping.view_of
  for view in 0..@grouping.panes.size {
    // A view has to have waited with all that's been merged so far, and not just a part of it.
    invariant labels.size == @players.size
      and if waiters == :players { @may_be_grouped(labels, delay) }

    for earlier in 0..view {
      if labels.has(earlier) and @have_all_waited(waiters, labels, earlier, view, delay) {
        labels = labels.map(label => if label == view { earlier } else { label })
        break
      }
    }
  }

  labels
}

// Returns a view for each label, if the players would fit in those at these positions.
fn Seating.laid_out(self, labels: [Size], positions: [Vec], reach: Reach) -> Grouping? {
  require labels.size == positions.size == @players.size

  grouping = arrange(@grouping.screen, labels, @shadows)
  has_spare = @merging_pairs(grouping).all(((a, b)) => {
    pane = grouping.panes[grouping.view_of[a]]
    has_room_to_merge(pane, Gap.between(@shadows, positions, a, b), reach)
  })

  fits = has_spare
    and grouping.crowded_view(@shadows, reach) is none
    and grouping.crowded_view(positions, reach.without_margins()) is none
  if fits { grouping } else { none }
}

fn Seating.have_all_waited(
  self,
  waiters: Waiters,
  labels: [Size],
  one: Size,
  other: Size,
  delay: Duration,
) -> Bool {
  require labels.size == @players.size

  claim result == every a, first in labels {
    every b, second in labels {
      if first == one and second == other { @have_waited(waiters, a, b, delay) }
    }
  }

  for a, first in labels {
    if first != one { continue }
    for b, second in labels {
      if second == other and not @have_waited(waiters, a, b, delay) { return false }
    }
  }

  true
}

fn Seating.have_waited(self, waiters: Waiters, a: Size, b: Size, delay: Duration) -> Bool {
  require a < @players.size, b < @players.size

  match waiters {
    :players => @has_waited(a, b, delay)
    :shadows => @shadow_time(a, b) is some(time) and time >= delay
  }
}

pub fn Seating.has_waited(self, a: Size, b: Size, delay: Duration) -> Bool {
  require a < @players.size, b < @players.size

  @wait(a, b) is some(wait) and wait.time >= delay
}
