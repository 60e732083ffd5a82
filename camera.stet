// A camera for a cooperative 2D game. The game says where its players are each tick, and gets back
// the views that it should draw. In the world, as on the screen, y grows downward.

import ./src/geometry { Vec }
import ./src/rig { Rig }
import ./src/scene { BadTick, Scene }
import ./src/seating { PlayerId }
import ./src/settings { BadSetting, Settings }
import ./src/tiling { Rect }

// A part of the screen, and what to draw in it. A point of the world is drawn at the middle of
// `rect`, plus `(point - center) * zoom`.
pub data View {
  rect: Rect,
  center: Vec,
  // Pixels for each unit of the world.
  zoom: F64,
  // Who belongs to this view, in the scene's order.
  players: List<PlayerId>,
}

pub type Camera { rig: Rig }

// Settings that suit a 1920 by 1080 screen, and a world whose units are about a pixel.
export fn default_settings() -> Settings { Settings {} }

export fn Camera.new(settings: Settings) -> Camera fails BadSetting {
  if settings.problem() is some(problem) { fail problem }
  Camera { rig: Rig.new(settings) }
}

// Moves the camera on by the time since the last tick, and returns the views to draw.
export fn Camera.tick(edit self, scene: Scene, elapsed: Duration) -> List<View> fails BadTick {
  if elapsed < 0s { fail :negative_time }
  screen = scene.check()

  @rig = @rig.next(screen, scene, elapsed)
  @views()
}

fn Camera.views(self) -> List<View> {
  grouping = @rig.seating.grouping
  ids = @rig.seating.players.map(player => player.id)
  List.filled_by(grouping.panes.size, view => {
    shot = @rig.glides[view].shot

    // Inverting the scale can round it to just outside the limits.
    zoom = (1.0 / shot.scale).clamp(@rig.settings.min_zoom, @rig.settings.max_zoom)
    View {
      rect: grouping.panes[view],
      center: shot.center,
      zoom,
      players: grouping.select(ids, view),
    }
  })
}
