// A camera for a cooperative 2D game. The game says where its players are each tick, and gets back
// the views that it should draw. In the world, as on the screen, y grows downward.

import ./src/geometry { Bounds, Vec, is_length }
import ./src/rig { Rig }
import ./src/scene { BadTick, Scene }
import ./src/seating { PlayerId }
import ./src/settings { BadSetting, Settings }
import ./src/shake { Shakes }
import ./src/shot { Shot }
import ./src/tiling { Rect }

// A part of the screen, and what to draw in it. A point of the world is drawn at the middle of
// `rect`, plus `(point - center) * zoom`.
pub data View {
  rect: Rect,
  // This includes any shake.
  center: Vec,
  // The center without it, for aiming or for placing sounds.
  resting_center: Vec,
  // Pixels for each unit of the world.
  zoom: F64,
  // Who belongs to this view, in the scene's order.
  players: List<PlayerId>,
}

// Names the argument of `shake` that's out of range.
pub type BadShake = strength | duration

// The rig is never told of a shake, so none can shift where it rests.
pub type Camera { rig: Rig, shakes: Shakes }

// Settings that suit a 1920 by 1080 screen, and a world whose units are about a pixel.
export fn default_settings() -> Settings { Settings {} }

export fn Camera.new(settings: Settings) -> Camera fails BadSetting {
  if settings.problem() is some(problem) { fail problem }
  Camera { rig: Rig.new(settings), shakes: Shakes.new() }
}

// Moves the camera on by the time since the last tick, and returns the views to draw.
export fn Camera.tick(edit self, scene: Scene, elapsed: Duration) -> List<View> fails BadTick {
  if elapsed < 0s { fail :negative_time }
  screen = scene.check()

  @rig = @rig.next(screen, scene, elapsed)
  @shakes.advance(elapsed)
  offset = @shakes.offset()
  List.filled_by(@rig.glides.size, view => describe(@rig, view, offset))
}

// Starts a shake of every view, which fades to nothing over `duration`. `strength` is the farthest
// that it moves the picture on each axis, in pixels, up to 1e9. Shakes that overlap add up.
export fn Camera.shake(edit self, strength: F64, duration: Duration) fails BadShake {
  if not is_length(strength) { fail :strength }
  if duration < 0s { fail :duration }
  @shakes.add(strength, duration)
}

fn describe(rig: Rig, view: Size, shake_offset: Vec?) -> View {
  require view < rig.glides.size

  grouping = rig.seating.grouping
  rect = grouping.panes[view]
  members = grouping.select(rig.seating.players, view)
  rest = rig.glides[view].shot
  shot = if shake_offset is some(offset) {
    shaken(rest, offset, members.map(player => player.position), rect)
  } else {
    rest
  }

  // Inverting the scale can round it to just outside the limits.
  zoom = (1.0 / rest.scale).clamp(rig.settings.min_zoom, rig.settings.max_zoom)
  View {
    rect,
    center: shot.center,
    resting_center: rest.center,
    zoom,
    players: members.map(player => player.id),
  }
}

// A shake stops short of pushing a player out of their view.
fn shaken(rest: Shot, pixels: Vec, positions: [Vec], pane: Rect) -> Shot {
  shot = Shot { ..rest, center: rest.center.plus(pixels.times(rest.scale)) }
  if positions.is_empty() { shot } else { shot.panned_to(Bounds.around(positions), pane) }
}
