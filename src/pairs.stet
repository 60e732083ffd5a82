// Keeps the time together of each two players, who are known here by their places in a list.

part specs/pairs

import ./geometry { Vec }
import ./grouping { Grouping, Reach, arrange, fit_in, is_sane, screen_holds_everyone }
import ./tiling { Rect }
import ./wait { Gap, Wait, is_gap }

// To merge, players have to fit in this much of their pane. Otherwise their next step back would
// split the view again.
const merge_share = 0.9

pub fn reach_to_merge(reach: Reach) -> Reach {
  Reach { ..reach, min_zoom: reach.min_zoom / merge_share }
}

// Two players whose shadows fit together.
pub type Pair {
  // Views merge by this. It's none while a jump keeps the players themselves from fitting, and
  // starts again afterward.
  wait: Wait?,
  // How long they'd have waited if nobody had jumped. It shows which merges a jump has only put
  // off, so that the jump doesn't set off others that were held up with them.
  shadow_time: Duration,
}

pub fn Pair.has_waited(self, delay: Duration) -> Bool { @wait is some(wait) and wait.time >= delay }

// Whether they'd have waited that long if nobody had jumped.
pub fn Pair.would_have_waited(self, delay: Duration) -> Bool { @shadow_time >= delay }

// Two players' pair is at `rows[a][b]`, for b < a.
pub type Pairs { rows: List<List<Pair?>> } where every a, row in rows { row.size == a }

pub fn Pairs.new() -> Pairs { Pairs { rows: [] } }

pub fn Pairs.player_count(self) -> Size { @rows.size }

// It's none unless their shadows fit together.
pub fn Pairs.get(self, a: Size, b: Size) -> read Pair? {
  require max(a, b) < @player_count()

  if a == b { none } else { @rows[max(a, b)][min(a, b)] }
}

// The wait of two players, if they fit together.
pub fn Pairs.wait(self, a: Size, b: Size) -> Wait? {
  require max(a, b) < @player_count()

  claim if b < a { identical(result, @rows[a][b]?.wait) }
  claim if a < b { identical(result, @rows[b][a]?.wait) }

  @get(a, b)?.wait
}

// Whether two players fit together, or would if nobody were in a jump.
pub fn Pairs.shadows_fit(self, a: Size, b: Size) -> Bool {
  require max(a, b) < @player_count()

  @get(a, b) is not none
}

// Whether any two players would have waited for `delay` by now, but for a jump.
pub fn Pairs.are_put_off_by_a_jump(self, delay: Duration) -> Bool {
  @rows.any(row => row.any(each => {
    each is some(pair) and pair.would_have_waited(delay) and not pair.has_waited(delay)
  }))
}

// `places` has each player's place in the last tick, or none if they've just joined.
pub fn Pairs.next(
  self,
  ideal: Ideal,
  places: [Size?],
  shadows: [Vec],
  positions: [Vec],
  elapsed: Duration,
  delay: Duration,
) -> Pairs {
  require places.size == shadows.size == positions.size == ideal.with_jumps.view_of.size
  require places.all(place => @is_place(place))
  proved require shadows.all(shadow => shadow.is_in_world())
  proved require positions.all(position => position.is_in_world()), elapsed >= 0s

  claim result.player_count() == places.size
  claim every a in 0..places.size, b in 0..a {
    if result.wait(a, b) is some(wait) {
      ideal.with_jumps.view_of[a] == ideal.with_jumps.view_of[b]
        and wait.time == @next_time(places[a], places[b], elapsed)
        and @leads_to(wait, places[a], places[b], Gap.between(shadows, positions, a, b), delay)
    }
  }

  rows = List.filled_by(places.size, a => List.filled_by(a, b => {
    if ideal.with_jumps.view_of[a] == ideal.with_jumps.view_of[b] {
      @waiting_pair(places[a], places[b], Gap.between(shadows, positions, a, b), elapsed, delay)
    } else if ideal.by_shadows.view_of[a] == ideal.by_shadows.view_of[b] {
      @interrupted_pair(places[a], places[b], elapsed)
    } else {
      none
    }
  }))

  prove rows.size == places.size and every a, row in rows { row.size == a }
  Pairs { rows }
}

fn Pairs.is_place(self, place: Size?) -> Bool {
  place is none or (place is some(at) and at < @player_count())
}

fn Pairs.last_pair(self, a: Size?, b: Size?) -> read Pair? {
  require @is_place(a), @is_place(b)

  @get(try a, try b)
}

fn Pairs.waiting_pair(
  self,
  a: Size?,
  b: Size?,
  gap: Gap,
  elapsed: Duration,
  delay: Duration,
) -> Pair {
  require @is_place(a), @is_place(b)
  proved require is_gap(gap), elapsed >= 0s

  claim result.wait is some(wait)
    and @leads_to(wait, a, b, gap, delay)
    and wait.time == @next_time(a, b, elapsed)

  last = @last_pair(a, b) else return Pair { wait: Wait.new(gap), shadow_time: 0s }
  shadow_time = last.shadow_time + elapsed
  wait = last.wait else return Pair { wait: Wait.new(gap), shadow_time }
  Pair { wait: wait.next(gap, elapsed, delay), shadow_time }
}

fn Pairs.interrupted_pair(self, a: Size?, b: Size?, elapsed: Duration) -> Pair {
  require @is_place(a), @is_place(b)

  claim result.wait is none

  last = @last_pair(a, b) else return Pair { wait: none, shadow_time: 0s }
  Pair { wait: none, shadow_time: last.shadow_time + elapsed }
}

// How the players would be grouped if they had no past, and had to fit as they do for a merge.
// Those who share a view `with_jumps` fit together.
pub data Ideal { by_shadows: Grouping, with_jumps: Grouping }
  where by_shadows.view_of.size == with_jumps.view_of.size

pub fn Ideal.of(screen: Rect, shadows: [Vec], positions: [Vec], reach: Reach) -> Ideal {
  require shadows.size == positions.size <= screen.most_panes()

  proved require is_sane(reach, shadows), is_sane(reach, positions), reach.min_zoom <= 10_000.0

  claim result.by_shadows.view_of.size == result.with_jumps.view_of.size == positions.size
  claim result.with_jumps.fits_everyone(shadows, positions, less_a_tenth(reach))
  claim every a in 0..positions.size, b in 0..positions.size {
    if result.with_jumps.view_of[a] == result.with_jumps.view_of[b] {
      fit_in(screen, less_a_tenth(reach), shadows[a], shadows[b])
        and fit_in(screen, less_a_tenth(reach).without_margins(), positions[a], positions[b])
    }
  }

  tighter = reach_to_merge(reach)
  by_shadows = arrange(screen, List.filled(shadows.size, 0), shadows).split_to_fit(shadows, tighter)
  with_jumps = by_shadows.split_for_jumps(shadows, positions, tighter)
  proof screen_holds_everyone(with_jumps, shadows, tighter)
  proof screen_holds_everyone(with_jumps, positions, tighter.without_margins())
  Ideal { by_shadows, with_jumps }
}
