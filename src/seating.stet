// Carries the grouping from tick to tick, as players come, go, part and meet again.

import ./geometry { Vec }
import ./grouping { Grouping, Reach, arrange }
import ./tiling { Rect }

pub type PlayerId = Int
pub data Player { id: PlayerId, position: Vec }

pub spec fn have_different_ids(players: [Player]) -> Bool {
  every a in 0..players.size, b in 0..a { players[a].id != players[b].id }
}

// To merge, players have to fit in this much of their pane. Otherwise their next step back would
// split the view again.
const merge_share = 0.9

pub type Seating {
  pub readonly players: List<Player>,
  pub readonly grouping: Grouping,
  // For two players in separate views, how long they've fit together. It's at `[a][b]`, for b < a.
  waits: List<List<Duration?>>,
}
  where players.size == grouping.view_of.size == waits.size,
    players.size <= grouping.screen.most_panes(),
    every a, row in waits { row.size == a }
  claim have_different_ids(@players)

pub fn Seating.empty(screen: Rect) -> Seating {
  Seating { players: [], grouping: arrange(screen, [], []), waits: [] }
}

// Returns a player's place in `players`.
pub fn Seating.find(self, id: PlayerId) -> Size? { @players.find_where(player => player.id == id) }

pub spec fn Seating.view_of(self, id: PlayerId) -> Int? {
  if @find(id) is some(place) { @grouping.view_of[place] } else { none }
}

pub fn Seating.positions(self) -> List<Vec> { @players.map(player => player.position) }

// How long the players at two places have fit together, if they do and are waiting to merge.
pub fn Seating.wait(self, a: Size, b: Size) -> Duration? {
  require a < @players.size, b < @players.size

  if a == b { none } else { @waits[max(a, b)][min(a, b)] }
}

pub fn Seating.next(
  self,
  screen: Rect,
  players: [Player],
  elapsed: Duration,
  reach: Reach,
  delay: Duration,
) -> Seating {
  require players.size <= screen.most_panes()
  proved require have_different_ids(players)

  claim identical(result.players, players) and result.grouping.screen == screen

  positions = players.map(player => player.position)
  places = players.map(player => @find(player.id))
  kept = @grouping.reseat(screen, @carried_views(places, positions), positions)
  ideal = ideal_grouping(screen, positions, reach)
  waits = List.filled_by(players.size, a => List.filled_by(a, b => {
    is_waiting = kept.view_of[a] != kept.view_of[b] and ideal.view_of[a] == ideal.view_of[b]
    if is_waiting { @longer_wait(places[a], places[b], elapsed) } else { none }
  }))

  waiting = Seating { players, grouping: kept, waits }
  grouping = waiting.merged(reach, delay) else kept.split_to_fit(positions, reach)
  Seating { ..waiting, grouping }
}

// Returns the view that each player had. A newcomer gets that of the nearest player who had one.
fn Seating.carried_views(self, places: [Size?], positions: [Vec]) -> List<Size> {
  require places.size == positions.size

  stayed = places.filter_map(place => place)
  List.filled_by(places.size, player => {
    nearest = stayed.min_by(place => @players[place].position.distance_to(positions[player]))
    if (places[player] else nearest) is some(place) { @grouping.view_of[place] } else { 0 }
  })
}

// How the players would be grouped if they had no past. Those who share a view there fit together.
fn ideal_grouping(screen: Rect, positions: [Vec], reach: Reach) -> Grouping {
  require positions.size <= screen.most_panes()

  tighter = Reach { ..reach, min_zoom: reach.min_zoom / merge_share }
  arrange(screen, List.filled(positions.size, 0), positions).split_to_fit(positions, tighter)
}

// A wait starts at zero, since we don't know when in the last tick the two came to fit.
fn Seating.longer_wait(self, a: Size?, b: Size?, elapsed: Duration) -> Duration {
  if a is some(first) and b is some(second) and @wait(first, second) is some(wait) {
    return wait + elapsed
  }

  0s
}

// Returns the grouping in which views have merged if all their players have waited for `delay`.
// It's none if there are no such views, or if the new panes wouldn't hold everyone.
pub fn Seating.merged(self, reach: Reach, delay: Duration) -> Grouping? {
  claim if result is some(grouping) {
    grouping.screen == @grouping.screen and grouping.view_of.size == @players.size
  }

  var labels = copy @grouping.view_of
  for view in 0..@grouping.panes.size {
    for earlier in 0..view {
      if labels.has(earlier) and @have_all_waited(labels, earlier, view, delay) {
        labels = labels.map(label => if label == view { earlier } else { label })
        break
      }
    }
  }

  if labels == @grouping.view_of { return none }

  positions = @positions()
  grouping = arrange(@grouping.screen, labels, positions)
  if grouping.crowded_view(positions, reach) is none { grouping } else { none }
}

fn Seating.have_all_waited(self, labels: [Size], one: Size, other: Size, delay: Duration) -> Bool {
  require labels.size == @players.size

  for a, first in labels {
    if first != one { continue }
    for b, second in labels {
      if second == other and not @has_waited(a, b, delay) { return false }
    }
  }

  true
}

pub fn Seating.has_waited(self, a: Size, b: Size, delay: Duration) -> Bool {
  require a < @players.size, b < @players.size

  @wait(a, b) is some(wait) and wait >= delay
}
