// Eases a shot toward a goal.
//
// A guide closes in on the goal, and the shot closes in on the guide. That's a critically damped
// spring, so a move starts and ends gently. The shot is always a weighted mean of earlier goals, so
// if those are all inside a room, it is too. That's why the scale is eased, and not the zoom.

import ./geometry { Bounds, Vec }
import ./grouping { fit_in }
import ./settings { Settings, fit_is_allowed }
import ./shot { Shot, box_is_a_pair, panning_shows, scale_to_show }
import ./tiling { Rect }

pub data Glide { shot: Shot, guide: Shot }

// How much of a gap to the goal is left after a tick, and how much of the guide's passes to the
// shot.
pub data Pace { kept: F64, passed: F64 }

// This is the spring's exact solution, so the frame rate doesn't change how fast it moves.
pub fn Pace.over(elapsed: Duration, ease_time: Duration) -> Pace {
  if ease_time == 0s { return Pace { kept: 0.0, passed: 0.0 } }

  // After four of these units of time, the shot has gone 91% of the way.
  time = 4.0 * elapsed.float_seconds() / ease_time.float_seconds()
  kept = (-time).exp()
  Pace { kept, passed: time * kept }
}

pub fn Glide.resting(shot: Shot) -> Glide { Glide { shot, guide: shot } }

pub fn Glide.toward(self, goal: Shot, pace: Pace) -> Glide {
  Glide {
    shot: shifted(shifted(goal, goal, @shot, pace.kept), goal, @guide, pace.passed),
    guide: shifted(goal, goal, @guide, pace.kept),
  }
}

// Moves a shot by a share of the way from one shot to another.
fn shifted(shot: Shot, from: Shot, to: Shot, share: F64) -> Shot {
  Shot {
    center: shot.center.plus(to.center.minus(from.center).times(share)),
    scale: shot.scale + (to.scale - from.scale) * share,
  }
}

// Easing lags, so this drags the shot along with players who would outrun it.
pub fn Glide.showing(self, players: [Vec], pane: Rect, settings: Settings) -> Glide {
  require not players.is_empty()
  proved require settings.problem() is none, players.all(player => player.is_in_world())
  proved require every a in players, b in players {
    fit_in(pane, settings.reach().without_margins(), a, b)
  }

  claim result.shot.holds(players, pane) and settings.allows_scale(result.shot.scale)

  bounds = Bounds.around(players)

  // Only rounding can take an eased scale past its limits. This way the claim holds of any shot.
  eased = Shot { ..@shot, scale: settings.limit_scale(@shot.scale) }
  spec zoomed = Shot { ..eased, scale: max(eased.scale, scale_to_show(bounds, pane)) }
  proof box_is_a_pair(players, bounds)
  proof fit_is_allowed(bounds.width(), pane.width, settings)
  proof fit_is_allowed(bounds.height(), pane.height, settings)
  prove 0.0 <= bounds.width() / F64(pane.width) and 0.0 <= bounds.height() / F64(pane.height)
  prove settings.allows_scale(zoomed.scale)
  proof panning_shows(zoomed, players, bounds, pane)
  Glide { shot: eased.showing(bounds, pane), guide: @guide.showing(bounds, pane) }
}

pub fn Glide.under(self, from: Rect, to: Rect) -> Glide {
  Glide { shot: @shot.under(from, to), guide: @guide.under(from, to) }
}

pub fn Glide.mean(glides: [Glide]) -> Glide {
  require not glides.is_empty()

  var mean = glides[0]
  for index in 1..glides.size {
    share = 1.0 / F64(index + 1)
    mean.shot = shifted(mean.shot, mean.shot, glides[index].shot, share)
    mean.guide = shifted(mean.guide, mean.guide, glides[index].guide, share)
  }

  mean
}
