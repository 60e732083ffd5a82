// How long two players have fit together, and how far apart they've been lately. The pane that they
// would share depends on who else merges, so it's only known at the end, and has to hold all that.

import ./geometry { Vec }

// How far apart two players are on each axis, by their shadows and by their real positions.
pub data Gap { shadows: Vec, positions: Vec }

pub fn Gap.between(shadows: [Vec], positions: [Vec], a: Size, b: Size) -> Gap {
  require max(a, b) < shadows.size == positions.size

  claim if [shadows[a], shadows[b], positions[a], positions[b]].all(point => point.is_in_world()) {
    is_gap(result)
  }

  Gap { shadows: shadows[a].gap_to(shadows[b]), positions: positions[a].gap_to(positions[b]) }
}

fn Gap.at_least(self, other: Gap) -> Gap {
  Gap { shadows: wider(@shadows, other.shadows), positions: wider(@positions, other.positions) }
}

// This runs for each two players on every tick. A gap is never NaN, and `max` is slower for
// allowing that.
fn wider(a: Vec, b: Vec) -> Vec {
  Vec { x: if a.x > b.x { a.x } else { b.x }, y: if a.y > b.y { a.y } else { b.y } }
}

// A wait is cut into laps, each as long as the merge delay or a little more. So this lap and the
// one before it reach back by at least the delay, and by no more than about two.
pub type Wait {
  pub readonly time: Duration,
  // The `time` at which this lap began.
  lap_start: Duration,
  // The players' greatest distance on each axis.
  this_lap: Gap,
  last_lap: Gap,
}
  claim 0s <= @lap_start <= @time and is_gap(@this_lap) and is_gap(@last_lap)

// The wait still counts a gap that it was given at the time `at`, unless that's over a lap ago.
pub spec fn Wait.remembers(self, gap: Gap, at: Duration, delay: Duration) -> Bool {
  opaque
  at <= @time
    and (is_within(gap, @this_lap)
      or (at <= @lap_start and is_within(gap, @last_lap))
      or at.micros() + delay.micros() <= @lap_start.micros())
}

pub spec fn Wait.remembers_all(self, earlier: Wait, delay: Duration) -> Bool {
  opaque
  every gap: Gap, at: Duration {
    if earlier.remembers(gap, at, delay) { @remembers(gap, at, delay) }
  }
}

spec fn is_within(gap: Gap, limit: Gap) -> Bool {
  is_at_most(gap.shadows, limit.shadows) and is_at_most(gap.positions, limit.positions)
}

pub spec fn is_gap(gap: Gap) -> Bool {
  zero = Vec { x: 0.0, y: 0.0 }
  is_at_most(zero, gap.shadows) and is_at_most(zero, gap.positions)
}

spec fn is_at_most(a: Vec, b: Vec) -> Bool { a.x <= b.x and a.y <= b.y }

// A wait starts at zero, since we don't know when in the last tick the two came to fit.
pub fn Wait.new(gap: Gap) -> Wait {
  proved require is_gap(gap)

  claim every delay: Duration { result.remembers(gap, result.time, delay) }

  Wait { time: 0s, lap_start: 0s, this_lap: gap, last_lap: gap }
}

pub fn Wait.next(self, gap: Gap, elapsed: Duration, delay: Duration) -> Wait {
  proved require is_gap(gap), elapsed >= 0s

  claim result.time == @time + elapsed and result.remembers(gap, result.time, delay)
  claim result.remembers_all(self, delay)

  time = @time + elapsed
  this_lap = @this_lap.at_least(gap)
  if time - @lap_start < delay { return Wait { ..self, time, this_lap } }

  Wait { time, lap_start: time, this_lap: gap, last_lap: if delay > 0s { this_lap } else { gap } }
}

pub fn Wait.widest_gap(self) -> Gap {
  claim every gap: Gap, at: Duration, delay: Duration {
    if @remembers(gap, at, delay) and @time - at < delay { is_within(gap, result) }
  }

  @this_lap.at_least(@last_lap)
}
