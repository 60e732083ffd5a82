// Moves the views from one tick to the next.

import ./framing { frame }
import ./geometry { Vec }
import ./scene { Scene }
import ./seating { Seating }
import ./settings { Settings }
import ./shot { Shot }
import ./tiling { Rect }

pub type Rig {
  pub readonly settings: Settings,
  pub readonly seating: Seating,
  // One for each view.
  pub readonly shots: List<Shot>,
} where settings.problem() is none, shots.size == seating.grouping.panes.size

pub fn Rig.new(settings: Settings) -> Rig {
  require settings.problem() is none

  // The first tick brings the real screen.
  seating = Seating.empty(Rect { x: 0, y: 0, width: 1, height: 1 })
  shot = Shot { center: Vec { x: 0.0, y: 0.0 }, scale: 1.0 / settings.max_zoom }
  Rig { settings, seating, shots: [shot] }
}

pub fn Rig.next(self, screen: Rect, scene: Scene, elapsed: Duration) -> Rig {
  require scene.players.size <= screen.most_panes()

  seating = @seating.next(screen, scene.players, elapsed, @settings.reach(), @settings.merge_delay)
  if scene.players.is_empty() {
    return Rig { settings: @settings, seating, shots: [@shots[0]] }
  }

  grouping = seating.grouping
  shots = List.filled_by(grouping.panes.size, view => {
    frame(grouping.select(seating.positions(), view), grouping.panes[view], @settings)
  })

  Rig { settings: @settings, seating, shots }
}
