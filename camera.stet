// A camera for a cooperative 2D game. The game says where its players are each tick, and gets back
// the views that it should draw. In the world, as on the screen, y grows downward.

part laws

// A panic would end the game, so each index and sum has to be proved safe.
must only panic explicitly

import ./src/geometry { Bounds, Vec, is_length }
import ./src/grouping { Reach }
import ./src/micros { Micros, duration_of }
import ./src/rig { Rig }
import ./src/scene { BadTick, Player, PlayerId, Scene, have_rising_ids, is_valid }
import ./src/seating { Seating, gaps_are_true, merges_had_room, merges_waited, times_are_true }
import ./src/settings { BadSetting, Settings, near_is_drawn }
import ./src/shake { Shakes }
import ./src/shot { Shot, box_is_a_pair, panning_shows }
import ./src/tiling { Rect, has_pixel }

// A part of the screen, and what to draw in it. A point of the world is drawn at the middle of
// `rect`, plus `(point - center) * zoom`.
pub data View {
  rect: Rect,
  // This includes any shake.
  center: Vec,
  // The center without it, for aiming or for placing sounds.
  resting_center: Vec,
  // Pixels for each unit of the world.
  zoom: F64,
  // Who belongs to this view, in the scene's order.
  players: List<PlayerId>,
}

// Names the argument of `shake` that's out of range.
pub type BadShake = strength | duration

// One camera, for the whole screen.
pub type Camera {
  // This is never told of a shake, so none can shift where it rests.
  rig: Rig,
  shakes: Shakes,
}

// Settings that suit a 1920 by 1080 screen, and a world whose units are about a pixel.
export fn default_settings() -> Settings { Settings {} }

// Makes a camera, whose first tick cuts straight to the players.
export fn Camera.new(settings: Settings) -> Camera fails BadSetting {
  claim succeeds == are_in_range(settings)
  claim if succeeds {
    identical(result.rig.settings, settings) and result.rig.seating.players.is_empty()
  }

  if settings.problem() is some(problem) { fail problem }
  Camera { rig: Rig.new(settings), shakes: Shakes.new() }
}

// Moves the camera on by the microseconds since the last tick, and returns the views to draw. They
// don't depend on the order of the scene's players. A tick that's refused changes nothing.
export fn Camera.tick(edit self, scene: Scene, elapsed: Micros) -> List<View> fails BadTick {
  spec reach = Reach { min_zoom: old @rig.settings.min_zoom, margin: old @rig.settings.margin }

  claim terminates
  claim succeeds == (elapsed >= 0 and is_valid(scene))
  claim if fails { identical(self, old self) }

  // **Exact cover.** Each pixel of the screen is in one view, and no other pixel is in any.
  claim if succeeds {
    every x: Int, y: Int {
      result.count(view => has_pixel(view.rect, x, y))
        == Int(0 <= x < scene.width and 0 <= y < scene.height)
    }
  }

  // **One view each.** No view has a stranger, and none is empty while anyone is playing.
  claim if succeeds {
    every id: PlayerId {
      result.count(view => view.players.has(id))
        == Int(scene.players.any(player => player.id == id))
    }
  }

  claim if succeeds and not scene.players.is_empty() {
    every view in result { not view.players.is_empty() }
  }

  // **Always seen.** Each player is drawn inside their view, shaken or not.
  claim if succeeds {
    every view in result { shows_its_players(view, scene.players) }
  }

  claim if succeeds {
    every view in result {
      @rig.settings.min_zoom <= view.zoom <= @rig.settings.max_zoom
    }
  }

  // **Merge delay.** The views are those of the rig's seating, which keeps the time for each pair.
  claim if succeeds {
    identical(@rig.seating.players, scene.players_by_id()) and are_seated_as(result, @rig.seating)
  }

  claim if succeeds {
    merges_waited(old @rig.seating, @rig.seating, duration_of(@rig.settings.merge_delay))
  }

  claim if succeeds {
    times_are_true(old @rig.seating, @rig.seating, duration_of(elapsed), reach)
  }

  // The wait is for the pane that they really get, and not just for the screen.
  claim if succeeds { merges_had_room(old @rig.seating, @rig.seating, reach) }
  claim if succeeds {
    gaps_are_true(old @rig.seating, @rig.seating, duration_of(@rig.settings.merge_delay))
  }

  claim identical(@rig.settings, old @rig.settings)

  // Players only share a view if it can hold them, and their shadows with the margins.
  claim if succeeds {
    @rig.seating.grouping.fits_everyone(@rig.seating.shadows, @rig.seating.positions(), reach)
  }

  claim if succeeds {
    every place, player in @rig.seating.players {
      if not player.airborne { identical(@rig.seating.shadows[place], player.position) }
    }
  }

  // **Resting position.** The next one comes from the last and the scene, and from no shake.
  claim if succeeds {
    in_order = Scene { ..scene, players: scene.players_by_id() }
    identical(@rig, (old @rig).next(scene.check(), in_order, duration_of(elapsed)))
      and rest_as(result, @rig)
  }

  // With no shake running, the picture is exactly at rest.
  claim if succeeds and @shakes.are_over() {
    every view in result { identical(view.center, view.resting_center) }
  }

  if elapsed < 0 { fail :negative_time }
  screen = scene.check()

  players = scene.players_by_id()
  @rig = @rig.next(screen, Scene { ..scene, players }, duration_of(elapsed))
  @shakes.advance(duration_of(elapsed))
  describe_all(@rig, scene.players.map(player => player.id), @shakes.offset())
}

// Starts a shake of every view, which fades to nothing over `duration` microseconds. `strength` is
// the farthest that it moves the picture on each axis, in pixels, up to 1e9. Shakes that overlap
// add up.
export fn Camera.shake(edit self, strength: F64, duration: Micros) fails BadShake {
  claim identical(@rig, old @rig)
  claim succeeds == (0.0 <= strength <= 1e9 and duration >= 0)
  claim if fails { identical(self, old self) }

  if not is_length(strength) { fail :strength }
  if duration < 0 { fail :duration }
  @shakes.add(strength, duration_of(duration))
}

spec fn are_in_range(settings: Settings) -> Bool {
  (zone, lead) = (settings.dead_zone, settings.max_lead)
  0.001 <= settings.min_zoom <= settings.max_zoom <= 10_000.0
    and [settings.margin, zone.x, zone.y, lead.x, lead.y].all(length => 0.0 <= length <= 1e9)
    and [settings.jump_height, settings.fall_lead].all(length => 0.0 <= length <= 1e9)
    and [settings.look_ahead, settings.ease_time, settings.merge_delay].all(time => time >= 0)
}

spec fn shows_its_players(view: View, players: [Player]) -> Bool {
  every player in players {
    if view.players.has(player.id) {
      is_drawn(player.position, view.center, view.zoom, view.rect)
        and is_drawn(player.position, view.resting_center, view.zoom, view.rect)
    }
  }
}

// The point is drawn in the rectangle, to a hundredth of a pixel.
spec fn is_drawn(point: Vec, center: Vec, zoom: F64, rect: Rect) -> Bool {
  (point.x - center.x).abs() * zoom <= F64(rect.width) / 2.0 + 0.01
    and (point.y - center.y).abs() * zoom <= F64(rect.height) / 2.0 + 0.01
}

spec fn are_seated_as(views: [View], seating: Seating) -> Bool {
  every index, view in views {
    seating.grouping.panes.get(index) == view.rect
      and every id: PlayerId { view.players.has(id) == (seating.view_of(id) == index) }
  }
}

// The views have the rig's own centers and zooms, with nothing added.
spec fn rest_as(views: [View], rig: Rig) -> Bool {
  views.size == rig.glides.size
    and every index, view in views { rests_on(view, rig.glides[index].shot, rig.settings) }
}

spec fn rests_on(view: View, shot: Shot, settings: Settings) -> Bool {
  identical(view.resting_center, shot.center) and identical(view.zoom, settings.zoom_at(shot.scale))
}

spec fn lists_everyone(listed: [PlayerId], seating: Seating) -> Bool {
  every player in seating.players { listed.has(player.id) }
}

// `listed` has the players' ids in the order that the game gave them.
fn describe_all(rig: Rig, listed: [PlayerId], shake_offset: Vec?) -> List<View> {
  proved require lists_everyone(listed, rig.seating)

  spec grouping = rig.seating.grouping

  claim rest_as(result, rig)
  claim if shake_offset is none {
    every view in result { identical(view.center, view.resting_center) }
  }

  claim every view in result {
    shows_its_players(view, rig.seating.players)
      and rig.settings.min_zoom <= view.zoom <= rig.settings.max_zoom
  }

  claim every x: Int, y: Int {
    result.count(view => has_pixel(view.rect, x, y)) == Int(has_pixel(grouping.screen, x, y))
  }

  claim every id: PlayerId {
    result.count(view => view.players.has(id)) == Int(rig.seating.view_of(id) is not none)
  }

  claim are_seated_as(result, rig.seating)
  claim if not rig.seating.players.is_empty() {
    every view in result { not view.players.is_empty() }
  }

  views = List.filled_by(rig.glides.size, view => describe(rig, view, listed, shake_offset))
  prove views.map(view => view.rect) == grouping.panes
  prove every id: PlayerId {
    views.count(view => view.players.has(id)) == Int(rig.seating.view_of(id) is not none)
  } by {
    counted_once(views, id, rig.seating.view_of(id) else -1)
  }

  views
}

fn describe(rig: Rig, view: Size, listed: [PlayerId], shake_offset: Vec?) -> View {
  require view < rig.glides.size

  claim rests_on(result, rig.glides[view].shot, rig.settings)
  claim if shake_offset is none { identical(result.center, result.resting_center) }
  claim shows_its_players(result, rig.seating.players)
  claim rig.settings.min_zoom <= result.zoom <= rig.settings.max_zoom
  claim result.rect == rig.seating.grouping.panes[view]
  claim if lists_everyone(listed, rig.seating) {
    every id: PlayerId { result.players.has(id) == (rig.seating.view_of(id) == view) }
  }

  claim if lists_everyone(listed, rig.seating) {
    rig.seating.players.is_empty() or not result.players.is_empty()
  }

  grouping = rig.seating.grouping
  rect = grouping.panes[view]
  members = grouping.select(rig.seating.players, view)
  rest = rig.glides[view].shot
  shot = if shake_offset is some(offset) {
    shaken(rest, offset, members.map(player => player.position), rect)
  } else {
    rest
  }

  prove every player in members {
    is_drawn(player.position, shot.center, rig.settings.zoom_at(rest.scale), rect)
      and is_drawn(player.position, rest.center, rig.settings.zoom_at(rest.scale), rect)
  } by {
    seen_is_drawn(shot, player.position, rect, rig.settings)
    seen_is_drawn(rest, player.position, rect, rig.settings)
  }

  View {
    rect,
    center: shot.center,
    resting_center: rest.center,
    zoom: rig.settings.zoom_at(rest.scale),
    players: listed.filter(id => members.any(player => player.id == id)),
  }
}

// A shake stops short of pushing a player out of their view.
fn shaken(rest: Shot, pixels: Vec, positions: [Vec], pane: Rect) -> Shot {
  proved require positions.all(position => position.is_in_world())
  proved require 1e-5 <= rest.scale <= 1001.0 and rest.holds(positions, pane)

  claim result.holds(positions, pane) and identical(result.scale, rest.scale)

  shot = Shot { ..rest, center: rest.center.plus(pixels.times(rest.scale)) }
  if positions.is_empty() { return shot }

  bounds = Bounds.around(positions)
  proof box_is_a_pair(positions, bounds)
  proof panning_shows(shot, positions, bounds, pane)
  shot.panned_to(bounds, pane)
}
