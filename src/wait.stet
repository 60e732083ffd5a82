// How long two players have fit together, and how far apart they've been lately. The pane that they
// would share depends on who else merges, so it's only known at the end, and has to hold all that.

import ./geometry { Vec }

// A wait is cut into laps, each as long as the merge delay or a little more. So this lap and the
// one before it reach back by at least the delay, and by no more than about two.
pub type Wait {
  pub readonly time: Duration,
  // The `time` at which this lap began.
  lap_start: Duration,
  // The players' greatest distance on each axis.
  this_lap: Vec,
  last_lap: Vec,
}

// A wait starts at zero, since we don't know when in the last tick the two came to fit.
pub fn Wait.new(gap: Vec) -> Wait {
  Wait { time: 0s, lap_start: 0s, this_lap: gap, last_lap: gap }
}

pub fn Wait.next(self, gap: Vec, elapsed: Duration, delay: Duration) -> Wait {
  time = @time + elapsed
  this_lap = @this_lap.at_least(gap)
  if time - @lap_start < delay { return Wait { ..self, time, this_lap } }

  Wait { time, lap_start: time, this_lap: gap, last_lap: if delay > 0s { this_lap } else { gap } }
}

pub fn Wait.widest_gap(self) -> Vec { @this_lap.at_least(@last_lap) }
