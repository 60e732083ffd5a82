// Carries the grouping from tick to tick, as players come, go, part and meet again.

part specs/seating

import ./geometry { Vec }
import ./grouping { Grouping, Reach, arrange, fit_in, is_sane }
import ./merging { all_had_room, due_merge, had_room, may_be_grouped }
import ./pairs { Ideal, Pairs, less_a_tenth }
import ./scene { Player, PlayerId, have_different_ids }
import ./tiling { Rect }
import ./wait { Gap }

pub type Seating {
  pub readonly players: List<Player>,
  pub readonly shadows: List<Vec>,
  pub readonly grouping: Grouping,
  pub readonly pairs: Pairs,
}
  where players.size == shadows.size == grouping.view_of.size == pairs.player_count(),
    players.size <= grouping.screen.most_panes()
  claim have_different_ids(@players)

pub fn Seating.empty(screen: Rect) -> Seating {
  Seating { players: [], shadows: [], grouping: arrange(screen, [], []), pairs: Pairs.new() }
}

// Returns a player's place in `players`.
pub fn Seating.find(self, id: PlayerId) -> Size? {
  claim if result is some(place) {
    place < @players.size and @players[place].id == id
  } else {
    every player in @players { player.id != id }
  }

  @players.find_where(player => player.id == id)
}

// Returns each player's place in `players`, or none for a newcomer.
pub fn Seating.places_of(self, players: [Player]) -> List<Size?> {
  claim result.size == players.size and @are_places(result)

  players.map(player => @find(player.id))
}

// Whether `find` could have returned this.
pub fn Seating.is_place(self, place: Size?) -> Bool {
  place is none or (place is some(at) and at < @players.size)
}

pub fn Seating.are_places(self, places: [Size?]) -> Bool { places.all(place => @is_place(place)) }

pub fn Seating.positions(self) -> List<Vec> { @players.map(player => player.position) }

// `places` is what `places_of` returns for these players.
pub fn Seating.next(
  self,
  screen: Rect,
  players: [Player],
  places: [Size?],
  shadows: [Vec],
  elapsed: Duration,
  reach: Reach,
  delay: Duration,
) -> Seating {
  require places.size == players.size, players.size == shadows.size <= screen.most_panes()
  proved require every at, player in players { places[at] == @find(player.id) }
  proved require have_different_ids(players), elapsed >= 0s
  proved require is_sane(reach, players.map(player => player.position))
  proved require is_sane(reach, shadows) and reach.min_zoom <= 10_000.0

  claim identical(result.players, players) and result.grouping.screen == screen
  claim identical(result.shadows, shadows)
  claim result.grouping.fits_everyone(shadows, players.map(player => player.position), reach)
  claim merges_waited(self, result, delay)
  claim merges_had_room(self, result, reach)
  claim gaps_are_true(self, result, delay)
  claim times_are_true(self, result, elapsed, reach)

  positions = players.map(player => player.position)
  kept = @grouping.reseat(screen, @carried_views(places, positions), shadows)
  prove every a in 0..players.size, b in 0..players.size {
    if @are_apart(players[a].id, players[b].id) { kept.view_of[a] != kept.view_of[b] }
  }

  ideal = Ideal.of(screen, shadows, positions, reach)
  pairs = @pairs.next(ideal, places, shadows, positions, elapsed, delay)
  waiting = Seating { players, shadows, grouping: kept, pairs }
  next = Seating { ..waiting, grouping: waiting.regrouped(reach, delay) }
  prove every a, player in players { next.find(player.id) == a }

  next
}

// Makes this tick's merges and splits. A merge may spare a view its split, and a split may free a
// player who has already waited for another view.
fn Seating.regrouped(self, reach: Reach, delay: Duration) -> Grouping {
  proved require is_sane(reach, @shadows), is_sane(reach, @positions()), reach.min_zoom <= 10_000.0

  claim result.screen == @grouping.screen and result.fits_everyone(@shadows, @positions(), reach)
  claim may_be_grouped(self, result.view_of, delay)
  claim all_had_room(self, result, reach)

  if due_merge(self, reach, delay) is some(merged) { return merged }

  split = @grouping.split_to_fit(@shadows, reach).split_for_jumps(@shadows, @positions(), reach)
  if split.panes.size == @grouping.panes.size { return split }

  due_merge(Seating { ..self, grouping: split }, reach, delay) else split
}

// Returns the view that each player had. A newcomer gets that of the nearest player who had one.
fn Seating.carried_views(self, places: [Size?], positions: [Vec]) -> List<Size> {
  require places.size == positions.size, @are_places(places)

  claim result.size == places.size and every view in result { view < @grouping.panes.size }
  claim every player, place in places {
    if place is some(known) { result[player] == @grouping.view_of[known] }
  }

  // Nearness goes by where they are now, since they may have teleported in this same tick.
  var stayed = List<(Size, Vec)>()
  for player, place in places {
    invariant every seat in stayed { seat.0 < @grouping.panes.size }

    if place is some(known) { stayed.push((@grouping.view_of[known], positions[player])) }
  }

  List.filled_by(places.size, player => {
    if places[player] is some(place) { return @grouping.view_of[place] }

    nearest = stayed.min_by(((_, position)) => position.distance_to(positions[player]))
    if nearest is some((view, _)) { view } else { 0 }
  })
}
